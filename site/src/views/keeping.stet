// The book lives only in this browser, so she can take a copy away and bring one back.
import browser
import json
import uploads
import widgets/dialog
import widgets/toasts
import ../rules/day { Day }
import ../rules/sample
import ../state/desk

pub view Keeping() {
  <fieldset class="tools" disabled={desk.is_in_pencil}>
    <button on.click={save_copy()}>"Download a copy"</button>
    <uploads.FileButton accept=".json" on.files={for file in value { open_copy(file) }}>
      "Open a copy"
    </uploads.FileButton>
    <button on.click={await replace_with(Day { book: sample.bakery() }, "the sample bakery")}>
      "Go back to the sample bakery"
    </button>
  </fieldset>
}

fn save_copy() {
  Files.download(File([json.encode(Day { book: desk.book }.without_marks())], "bakery.json"))
}

action open_copy(file: File) {
  queue if running

  text = await Files.read_text(file)
  opened = Day.read(text else "")
    else return toasts.show("That file isn’t a copy of a bakery’s book.", kind: :error)
  await replace_with(opened.without_marks(), "this copy")
}

fn replace_with(other: Day, name: Str) {
  marks = if desk.book.marks.is_empty() { "" } else { " So are the marks on made bowls." }
  if await dialog.confirm(
    "Replace your orders and formulas with {name}?",
    detail: "Any actual weights on the sheet are wiped too.{marks}",
    accept: "Replace",
    is_destructive: true,
  ) {
    desk.make([:replace(other)])
  }
}
