// The slip that lists all that her pencil marks would change.
import widgets/toasts
import ../rules/book { Id }
import ../rules/fields { Field }
import ../state/desk
import ../state/reading
import ../working/changes { Change, changes_between, grouped }
import ./number { Number }

pub fn start_what_if() {
  reading.close()
  desk.take_up_pencil()
}

pub fn try_ten_more(bread: Id) {
  (field, loaves) = (Field.ordered(bread), (desk.book.bread(bread) else return).ordered + 10)
  if not field.takes(loaves) {
    return toasts.show("That’s more than one order can hold.", kind: :warning)
  }

  start_what_if()
  desk.make([:set(field, loaves)])
}

pub view WhatIf() {
  live changed: List<Change> = if desk.inked is some(inked) {
    changes_between(inked, desk.sheet.ledger)
  } else {
    []
  }

  <section class="slip what-if" aria-label="What if">
    <header>
      <h2>"In pencil"</h2>
      <div class="tools">
        <button class="small" on.click={desk.rub_out_pencil()}>"Rub it out"</button>
        <button class="small primary" on.click={desk.ink_in()}>"Ink it in"</button>
      </div>
    </header>
    if @changed.is_empty() {
      <p>
        "Change any order, formula or setting, and see here all that would follow. Nothing is kept until you ink it in."
      </p>
    } else {
      // It's only hidden by a working, so that she comes back to her place.
      <details open hidden={not reading.trail.is_empty()}>
        <summary>"{@changed.size.with_noun("figure", "figures")} would change"</summary>
        for group in grouped(@changed) {
          <details class="group" open={group.is_headline}>
            <summary><span>"{group.title} " <small>"({group.changes.size})"</small></span></summary>
            <ul>
              for at, change in group.changes key at { <Changed change={change}/> }
            </ul>
          </details>
        }
      </details>
    }
  </section>
}

view Changed(change: Change) {
  <li>
    <span>
      if change.figure is :typed(_) { "{change.place}: " } "{change.name} "
    </span>
    if change.shift is :gone(was) { <del>{was.text()}</del> } else { <Number of={change.figure}/> }
    <strong>" {change.shift.text()}"</strong>
  </li>
}
