// Her formulas, a card for each.
import icons { Icon }
import unicode
import widgets/dialog
import widgets/toasts
import ../rules/book { Bread, Id, Prep, Shape, starter_id }
import ../rules/formulas { Template, breads_using, formula_named, is_in_a_made_bowl }
import ../state/desk
import ../working/typed { feed_place }
import ./box { Box }
import ./entry { Entry }
import ./formula_lines { FormulaLines }
import ./keeping { Keeping }
import ./loaf { Loaf }
import ./stage { Stage }

pub view FormulaBook() {
  <Stage number={1} title="Breads" hint="Each percentage is of the flour that you pour.">
    <div class="cards">
      for bread in desk.book.breads { <BreadCard bread={bread}/> }
      <AddFormula template={:bread}/>
    </div>
  </Stage>
  <Stage number={2} title="Soakers" hint="The percentages only set the proportions.">
    <div class="cards">
      for prep in desk.book.preps.filter(it => not it.is_levain()) { <PrepCard prep={prep}/> }
      <AddFormula template={:soaker}/>
    </div>
  </Stage>
  <Stage number={3} title="Levains" hint="The margin is what a dough’s rescue can draw on.">
    <div class="cards">
      for prep in desk.book.preps.filter(it => it.is_levain()) { <PrepCard prep={prep}/> }
      <AddFormula template={:levain}/>
    </div>
  </Stage>
  <Stage
    number={4}
    title="Starter"
    hint="With 20% from the jar and 100% water, the feed is 1 : 5 : 5."
  >
    <div class="cards">
      <article class="ruled-box" id="formula-{starter_id}">
        <header><h3>{feed_place}</h3></header>
        <FormulaLines formula={starter_id} name={feed_place} lines={desk.book.starter.lines}/>
        <footer><span>"Make a margin of " <Entry field={:spare(starter_id)}/></span></footer>
      </article>
    </div>
  </Stage>
  <Stage
    number={5}
    title="Safekeeping"
    hint="Your book is saved in this browser, and nowhere else."
  >
    <Keeping/>
  </Stage>
}

view AddFormula(template: Template) {
  fn add() {
    id = desk.book.next_id
    desk.make([:add_formula(template)])
    Window.focus("name-{id}")
  }

  <button class="add" on.click={add()}><Icon name={icons.plus}/>"Add a {template.name}"</button>
}

view BreadCard(bread: Bread) {
  <article class="ruled-box" id="formula-{bread.id}">
    <header>
      <Loaf shape={bread.shape}/>
      <Name id={bread.id} name={bread.name}/>
    </header>
    <FormulaLines formula={bread.id} name={bread.name} lines={bread.lines}/>
    <footer>
      <select
        aria-label="Shape of {bread.name}"
        value={bread.shape}
        on.change={desk.make([:reshape(bread.id, value)])}
      >
        for shape in Shape.all { <option value={shape.name}>{shape.name}</option> }
      </select>
      <Remove id={bread.id} name={bread.name}/>
    </footer>
  </article>
}

view PrepCard(prep: Prep) {
  live users = breads_using(desk.book, prep.id).map(bread => bread.name)

  <article class="ruled-box" id="formula-{prep.id}">
    <header><Name id={prep.id} name={prep.name}/></header>
    <FormulaLines formula={prep.id} name={prep.name} lines={prep.lines}/>
    <footer>
      <span>"Make a margin of " <Entry field={:spare(prep.id)}/></span>
      if @users.is_empty() {
        <Remove id={prep.id} name={prep.name}/>
      } else {
        <small>"In {@users.join(", ")}"</small>
      }
    </footer>
  </article>
}

view Name(id: Id, name: Str) {
  <Box
    id="name-{id}"
    class="name"
    aria-label="Name of {name}"
    maxlength="40"
    text={name}
    on.entry={rename(id, unicode.trim(value))}
  />
}

fn rename(id: Id, name: Str) {
  if name.is_empty() {
    return toasts.show("A formula needs a name.", kind: :warning)
  }

  if formula_named(desk.book, name) is some(other) and other != id {
    return toasts.show("Another formula is already called {name}.", kind: :warning)
  }

  desk.make([:rename(id, name)])
}

view Remove(id: Id, name: Str) {
  if is_in_a_made_bowl(desk.book, id) {
    <small>"It’s in a bowl that’s made, so it stays."</small>
    return
  }
  <button
    class="small"
    aria-label="Remove {name}"
    on.click={
      if await dialog.confirm(
        "Remove {name} from the book?",
        accept: "Remove",
        is_destructive: true,
      ) {
        desk.make([:remove_formula(id)])
      }
    }
  >
    "Remove"
  </button>
}
