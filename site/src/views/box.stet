// The page does its own undoing in a box. The browser's would replay old keystrokes against text
// that has since been rewritten, and make entries that she never typed.
import widgets/shortcuts

// It shows `text`, and hands over what she types at Enter, or when she leaves it.
pub view Box(text: Str, on.entry: Text, ...input) {
  var typing: Text? = none

  fn finish() {
    if @typing.take() is some(typed) and typed != text { on.entry(typed) }
  }

  <input
    autocomplete="off"
    value={@typing else text}
    on.input={@typing = value}
    on.keydown={
      if event.key == "Enter" { finish() }
      if @typing is not none and takes_back_typing(event) { @typing = none }
    }
    on.beforeinput={if event.input_type == "historyUndo" { @typing = none }}
    on.change={finish()}
    on.blur={finish()}
    ...
  />
}

// For a box that she's typing in. It keeps the keys for Undo and Redo from the sheet.
pub fn takes_back_typing(key: KeyEvent) -> Bool {
  keys = shortcuts.keys_of(key)
  if keys == "mod+z" or keys == "mod+shift+z" {
    key.prevent_default()
    key.stop_propagation()
  }

  keys == "mod+z"
}
