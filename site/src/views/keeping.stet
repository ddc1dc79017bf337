// The book lives only in this browser, so she can take a copy away and bring one back.
import browser
import json
import widgets/dialog
import widgets/toasts
import ../rules/day { Day }
import ../rules/sample
import ../state/desk

var files_read = 0

pub view Keeping() {
  <fieldset class="tools" disabled={desk.is_in_pencil}>
    <button class="small" on.click={save_copy()}>"Download a copy"</button>
    <button
      class="small"
      on.click={await replace_with(Day { book: sample.bakery() }, "the sample bakery")}
    >
      "Go back to the sample bakery"
    </button>
    <label>
      "Open a copy"
      // A new key replaces the field, so that the same file can be chosen again.
      <input
        type="file"
        accept=".json"
        key={@files_read}
        on.change={for file in event.files { open_copy(file) }}
      />
    </label>
  </fieldset>
}

fn save_copy() {
  Files.download(File([json.encode(Day { book: desk.book })], "bakery.json"))
}

action open_copy(file: File) {
  queue if running

  text = await Files.read_text(file)
  @files_read += 1
  opened = Day.read(text else "")
    else return toasts.show("That file isn’t a copy of a bakery’s book.", kind: :error)
  await replace_with(opened, "this copy")
}

fn replace_with(other: Day, name: Str) {
  if await dialog.confirm(
    "Replace your orders and formulas with {name}?",
    accept: "Replace",
    is_destructive: true,
  ) {
    desk.make([:replace(other)])
  }
}
