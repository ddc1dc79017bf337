// The production form, in the order that it's worked: from the loaves back to the starter.
import ../rules/book { Bread }
import ../state/desk
import ./bowl_card { BowlCard }
import ./entry { Entry }
import ./number { Number }
import ./orders { Orders }
import ./stage { Stage }

pub view Production() {
  <Stage
    id="orders"
    number={1}
    title="Orders"
    hint="What has to come out of the oven, and the dough that takes."
  >
    <Orders/>
  </Stage>
  <Stage
    id="loads"
    number={2}
    title="Mixer loads"
    hint="Whole loaves, spread evenly over as few loads as will hold them."
  >
    <p class="facts">
      <span>"The mixer holds " <Entry field={:mixer}/></span>
      <span>"Each load leaves in the bowl " <Entry field={:bowl_scrapings}/></span>
    </p>
    <div class="cards">
      for bread in desk.book.breads { <Loads bread={bread}/> }
    </div>
  </Stage>
  <Stage
    id="soakers"
    number={3}
    title="Soakers"
    hint="Made once, for every load that calls for them."
  >
    <p class="facts">
      <span>"Each soaker, levain or feed leaves in its tub " <Entry field={:tub_scrapings}/></span>
    </p>
    <Preps are_levains={false}/>
  </Stage>
  <Stage
    id="levains"
    number={4}
    title="Levains"
    hint="Built from tonight’s starter, and shared among the doughs."
  >
    <Preps are_levains={true}/>
  </Stage>
  <Stage
    id="feed"
    number={5}
    title="Tonight’s starter feed"
    hint="Enough for the levains, and some that’s never spent."
  >
    <p class="facts">
      <span>"In the jar now " <Entry field={:in_jar}/></span>
      <span>"Keep back for tomorrow " <Entry field={:kept}/></span>
    </p>
    <div class="cards"><BowlCard bowl={desk.sheet.bake.feed}>"tonight"</BowlCard></div>
  </Stage>
}

view Loads(bread: Bread) {
  for load in desk.sheet.bake.bowls_of(bread.id) key load.id.load {
    <BowlCard bowl={load}>
      "divide " <Number of={:loaves(load.id)}/> " × " <Number of={:piece(bread.id)}/>
    </BowlCard>
  }
}

view Preps(are_levains: Bool) {
  <div class="cards">
    for prep in desk.book.preps.filter(it => it.is_levain() == are_levains) {
      <BowlCard bowl={desk.sheet.bake.tub(prep.id)}>
        "the doughs need " <Number of={:needed(:prep(prep.id))}/>
      </BowlCard>
    }
  </div>
}
