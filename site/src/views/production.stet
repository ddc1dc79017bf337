// The production form, in the order that it's worked: from the loaves back to the starter.
import ../rules/book { Bread, Kind }
import ../rules/bowls { Bowl }
import ../rules/plan { fits_mixer }
import ../state/desk
import ../state/paper
import ./bowl_card { BowlCard, Remainder }
import ./entry { Entry }
import ./feed { Feed }
import ./number { Number }
import ./orders { Orders }
import ./overview { Overview }
import ./stage { Stage }
import ./stores { Stores }
import ./weighed { Weighed }

// A slip in the mixer's size can ask for hundreds of loads, which would bury the rest of the form.
const loads_at_a_time = 12

pub view Production() {
  <Overview/>
  <Weighed/>
  <Stage
    id="orders"
    number={1}
    title="Orders"
    hint="What has to come out of the oven, and the dough that takes."
  >
    <Orders/>
    <p class="facts totals">
      <span>"Dough " <strong><Number of={:all_dough}/></strong></span>
      <span>"Mixer loads " <strong><Number of={:all_loads}/></strong></span>
      <span>"Soakers " <strong><Number of={:all_soaker}/></strong></span>
      <span>"Levains " <strong><Number of={:all_levain}/></strong></span>
    </p>
  </Stage>
  <Stage
    id="loads"
    number={2}
    title="Mixer loads"
    hint="Whole loaves, spread evenly over as few loads as will hold them."
  >
    <p class="facts">
      <span>"The mixer holds " <Entry field={:mixer}/></span>
      <span>"Each load leaves in the bowl " <Entry field={:bowl_scrapings}/></span>
    </p>
    if desk.book.breads.all(bread => bread.ordered == 0) {
      <p class="nothing">"Nothing is ordered yet, so there’s nothing to mix."</p>
    }
    for bread in desk.book.breads { <OverOrder bread={bread}/> }
    <div class="cards">
      for bread in desk.book.breads { <Loads bread={bread}/> }
    </div>
  </Stage>
  <Stage
    id="soakers"
    number={3}
    title="Soakers"
    hint="Made once, for every load that calls for them."
  >
    <p class="facts">
      <span>"Each soaker, levain or feed leaves in its tub " <Entry field={:tub_scrapings}/></span>
    </p>
    <Preps are_levains={false}/>
  </Stage>
  <Stage
    id="levains"
    number={4}
    title="Levains"
    hint="Built from tonight’s starter, and shared among the doughs."
  >
    <Preps are_levains={true}/>
  </Stage>
  <Stage
    id="feed"
    number={5}
    title="Tonight’s starter feed"
    hint="Enough for the levains, and some that’s never spent."
  >
    <Feed/>
  </Stage>
  <Stage
    id="stores"
    number={6}
    title="From the stores"
    hint="All that’s poured above, with any rescues, and how much is for bowls that aren’t made yet."
  >
    <Stores/>
  </Stage>
}

view OverOrder(bread: Bread) {
  loaves = desk.sheet.ledger.entries.get(:loaves_over(bread.id))?.amount.number else return

  <p class="alert over-order">
    <span>
      "What’s made of {bread.name} is " <Number of={:loaves_over(bread.id)}/>
      if loaves == 1 { " loaf over the order." } else { " loaves over the order." }
    </span>
  </p>
}

view Loads(bread: Bread) {
  var shown = loads_at_a_time
  live loads = desk.sheet.bake.bowls_of(bread.id)

  if not fits_mixer(desk.book, bread) and @loads.any(it => not desk.book.is_marked(it.id)) {
    <p class="alert warning">
      "One {bread.name} is more than the mixer holds, so each is a load to mix by hand."
    </p>
  }
  for load in @loads.filter(it => paper.is_printing or is_on_screen(it, @shown)) key load.id.load {
    <BowlCard bowl={load} class.paper-only={not is_on_screen(load, @shown)}>
      "divide " <Number of={:loaves(load.id)}/> " × " <Number of={:piece(bread.id)}/>
    </BowlCard>
  }
  if @loads.size > @shown {
    <button class="screen-only" on.click={@shown += loads_at_a_time}>
      "Show more of the {@loads.size} loads of {bread.name}"
    </button>
  }
}

fn is_on_screen(load: Bowl, shown: Int) -> Bool { load.id.load <= shown or is_begun(load) }

fn is_begun(bowl: Bowl) -> Bool { bowl.has_writing() or desk.book.is_marked(bowl.id) }

view Preps(are_levains: Bool) {
  live tubs = desk.book.preps
    .filter(prep => prep.is_levain() == are_levains)
    .map(prep => desk.sheet.bake.tub(prep.id))
    .filter(tub => tub.total > 0 or is_begun(tub))

  if @tubs.is_empty() { <p class="nothing">"Tomorrow’s doughs need none."</p> }
  <div class="cards">
    for tub in @tubs key tub.id.formula {
      kind = Kind.prep(tub.id.formula)
      <BowlCard bowl={tub}>
        if desk.book.is_marked(tub.id) {
          <Remainder kind={kind}/>
        } else {
          <Number of={:planned_from(kind)}/> " needed, " <Number of={:left(kind)}/> " spare"
        }
      </BowlCard>
    }
  </div>
}
