// The button that marks a bowl as made, and the stamp that says it is.
import icons { Icon }
import widgets/toasts
import ../rules/bowls { Bowl, BowlId }
import ../rules/marking { made_with, refusal_to_mark }
import ../state/desk

// It's one button either way, so that it keeps the focus.
pub view MarkButton(bowl: Bowl, place: Str) {
  is_made = desk.book.is_marked(bowl.id)
  words = if is_made { "Not made after all" } else { "Mark as made" }

  if bowl.total == 0 and not is_made { return }
  <div class="tools marking" class.back={is_made}>
    <button
      class="small"
      aria-label="{words}: {place}"
      disabled={desk.is_in_pencil}
      on.click={if is_made { try_unmarking(bowl.id) } else { try_marking(bowl.id) }}
    >
      {words}
    </button>
  </div>
}

pub view Stamp(children: view()) {
  <span class="stamp"><Icon name={icons.check}/>children()</span>
}

fn try_marking(id: BowlId) {
  why = match refusal_to_mark(desk.book, desk.sheet.bake, id) {
    none => return desk.make([:mark(id)])
    some(:has_additions(bowls)) => "There’s still something to add to {names_of(bowls)}."
    some(:flourless(formula)) => "{formula} needs a flour, in case it goes short of a tub."
  }

  toasts.show("Nothing was marked. {why}", kind: :warning)
}

fn try_unmarking(id: BowlId) {
  takers = made_with(desk.book, id)
  if takers.is_empty() { return desk.make([:unmark(id)]) }
  toasts.show(
    "{names_of([id])} stays made, since some of it is in {names_of(takers)}. Take back {if takers.size == 1 { "that mark" } else { "those marks" }} first.",
    kind: :warning,
  )
}

// A load's name has a comma of its own.
fn names_of(bowls: [BowlId]) -> Text {
  bowls.map(id => desk.sheet.ledger.name_of(id)).join(" and ")
}
