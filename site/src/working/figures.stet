// Every number on the sheet has a name, which stays the same when its value changes.
import ../rules/amounts { Unit }
import ../rules/book { Id, Kind }
import ../rules/bowls { BowlId }
import ../rules/fields { Cell, Field }

pub table Traced | kind: Kind | title: Str {
  flour          | :flour     | "Flour"
  water          | :water     | "Water"
}

// A bowl holds grams of flour and water, and a formula holds percentages.
pub type Mix = bowl(BowlId) | formula(Id)

pub type Figure =
  | typed(Field)
  // Bowls that are made.
  | as_marked(Cell)
  | loaves_made(bread: Id)
  | loaves_over(bread: Id)
  | loaves_to_mix(bread: Id)
  | loads_to_mix(bread: Id)
  | remainder(Kind)
  | asked(Kind)
  | tub_short(Kind)
  | full_need(Cell)
  | short_in_plan(Cell)
  | from_stores(BowlId)
  | stores_percent(BowlId)
  // The plan.
  | baked_yield(bread: Id)
  | piece(bread: Id)
  | most_per_load(bread: Id)
  | loads(bread: Id)
  | dough(bread: Id)
  | total_percent(formula: Id)
  | loaves(BowlId)
  | total(BowlId)
  | weight(Cell)
  | planned_from(Kind)
  | margin(Kind)
  | fresh_feed
  | fresh_percent
  | all_loaves
  | all_dough
  | all_loads
  | all_levain
  | all_soaker
  // Top-ups and rescues.
  | overpour(Cell)
  | underpour(Cell)
  | for_top_ups(Kind)
  | top_up(Cell)
  | wanted(Cell)
  | wanted_before(Cell, turn: Int)
  | wanted_after(Cell, turn: Int)
  | available(Cell, turn: Int)
  | ration(Cell, turn: Int)
  | extra(Cell)
  | target(Cell)
  | to_add(Cell)
  | short_in_additions(Cell)
  | target_total(BowlId)
  | surplus(BowlId)
  | spare_loaves(BowlId)
  | spare(Kind)
  | left(Kind)
  | short_in_top_up(Cell)
  | others_short(Kind)
  // Starter for the shop.
  | to_pot
  | shop_short
  // Hydration.
  | food_poured
  | poured(Mix, Traced)
  | tucked(Cell, Traced)
  | tucked_percent(line: Id, traced: Traced)
  | held(Mix, Traced)
  | poured_hydration(Mix)
  | true_hydration(Mix)
  // What comes from the stores.
  | stores(name_key: Text)
  | to_weigh(name_key: Text)

// Whether a working ends here. What a bowl held when she marked it counts as typed.
pub fn Figure.is_typed(self) -> Bool { self is :typed(_) | :as_marked(_) }

pub fn Figure.unit(self) -> Unit {
  match self {
    :typed(field) => field.unit()
    :baked_yield(_) | :total_percent(_) | :fresh_percent | :stores_percent(_) => :percent
    :most_per_load(_) | :loads(_) | :loaves(_) | :spare_loaves(_) => :count
    :all_loaves | :all_loads => :count
    :loaves_made(_) | :loaves_over(_) | :loaves_to_mix(_) | :loads_to_mix(_) => :count
    :poured(:formula(_), _) | :held(:formula(_), _) | :tucked_percent(_, _) => :fine_percent
    :poured_hydration(_) | :true_hydration(_) => :hydration
    else => :grams
  }
}
