import widgets/toasts
import ../rules/fields { Field }
import ../state/desk
import ../state/reading
import ./box { Box }

// What she has typed, while it waits for a press to end.
var waiting: (Field, Text)? = none

// A box for one of the numbers in her book.
pub view Entry(field: Field, label: Str? = none) {
  working = desk.sheet.ledger.entries.get(:typed(field)) else return
  own_label = working.label()

  <span class="entry">
    <NumberBox field={field} aria-label={label else own_label}/>
    <span class="unit">{field.unit().sign.trim()}</span>
  </span>
}

// What's typed takes effect at Enter, or when she leaves the box, so that the sheet never shows the
// weights for half a number.
pub view NumberBox(field: Field, ...input) {
  live digits = desk.sheet.ledger.entries.get(:typed(field))?.amount.digits() else ""
  live inked_digits = desk.inked?.entries.get(:typed(field))?.amount.digits() else ""

  <Box
    class.open={reading.trail.has(:typed(field))}
    class.penciled={desk.is_in_pencil and @digits != @inked_digits}
    // What's in a bowl is a fact, which mustn't be rubbed out along with a guess.
    disabled={desk.is_in_pencil and field is :written(_)}
    inputmode={if field.unit() == :percent { "decimal" } else { "numeric" }}
    text={if @waiting is some((box, typed)) and box == field { typed } else { @digits }}
    on.entry={write_after_press(field, value)}
    ...
  />
}

// A new number can move things about. If she left the box by pressing something else, that has to
// stay under her finger until she lets go.
action write_after_press(field: Field, typed: Text) {
  queue if running

  if not Window.find(":active", "id").is_empty() {
    @waiting = (field, typed)
    await Window.wait_for(["pointerup", "mouseup", "pointercancel", "keydown", "blur"])
    @waiting = none
  }

  write(field, typed)
}

fn write(field: Field, typed: Str) {
  if field.read(typed) is some(number) {
    desk.make([:set(field, number)])
  } else if not typed.is_blank() {
    toasts.show("“{typed.trim()}” doesn’t fit that box. {field.advice()}", kind: :warning)
  } else if field is :written(cell) {
    desk.make([:rub_out(cell)])
  } else {
    toasts.show("That box can’t be empty. {field.advice()}", kind: :warning)
  }
}
