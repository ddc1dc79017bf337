import widgets/toasts
import ../rules/fields { Field }
import ../state/desk
import ../state/reading

// A box for one of the numbers in her book.
pub view Entry(field: Field, label: Str? = none) {
  working = desk.sheet.ledger.entries.get(:typed(field)) else return
  own_label = working.label()

  <span class="entry">
    <NumberBox field={field} aria-label={label else own_label} on.write={write(field, value)}/>
    <span class="unit">{field.unit().sign.trim()}</span>
  </span>
}

// What's typed takes effect at Enter, or when she leaves the box, so that the sheet never shows the
// weights for half a number.
pub view NumberBox(field: Field, on.write: Text, ...input) {
  live digits = desk.sheet.ledger.entries.get(:typed(field))?.amount.digits() else ""
  live inked_digits = desk.inked?.entries.get(:typed(field))?.amount.digits() else ""

  <input
    class.open={reading.trail.has(:typed(field))}
    inputmode={if field.unit() == :percent { "decimal" } else { "numeric" }}
    class.penciled={desk.is_in_pencil and @digits != @inked_digits}
    // What's in a bowl is a fact, which mustn't be rubbed out along with a guess.
    disabled={desk.is_in_pencil and field is :written(_)}
    autocomplete="off"
    value={@digits}
    on.change={on.write(value)}
    ...
  />
}

pub fn write(field: Field, typed: Str) {
  if field.read(typed) is some(number) { return desk.make([:set(field, number)]) }
  problem: Text = if typed.is_blank() {
    "That box can’t be empty."
  } else {
    "“{typed.trim()}” doesn’t fit that box."
  }

  toasts.show("{problem} {field.advice()}", kind: :warning)
}
