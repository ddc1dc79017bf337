import icons { Icon }
import widgets/dialog
import widgets/shortcuts { Command }
import widgets/tabs
import widgets/toasts
import ./state/desk
import ./state/paper
import ./state/reading
import ./views/formula_book { FormulaBook }
import ./views/margin { Margin }
import ./views/production { Production }
import ./views/what_if { start_what_if }

table Side   | title: Str {
  production | "Production sheet"
  formulas   | "Formulas"
}

type Shortcut = undo | redo | close

const commands: List<Command<Shortcut>> = [
  Command { id: Shortcut.undo, label: "Undo", keys: "mod+z" },
  Command { id: Shortcut.redo, label: "Redo", keys: "mod+shift+z" },
  Command { id: Shortcut.close, label: "Close the working", keys: "escape" },
]

view Page() {
  var side = Side.production
  var listener = shortcuts.Listener()

  <div
    class="desk"
    on.keydown={
      // A box that she's typing in has kept its keys, so any other leaves them to the sheet.
      key = KeyEvent { ..event, in_text_field: false }
      if @listener.press(key, commands) is some(shortcut) { run(shortcut) }
    }
    // The browser's own Undo and Redo can also come from its menus, or from Ctrl+Y.
    on.beforeinput={if event.input_type.starts_with("history") { event.prevent_default() }}
  >
    <main class="paper">
      <header class="masthead">
        <h1>"Tomorrow’s Bake, " <em>"worked backward"</em></h1>
        <Tools/>
        if desk.is_in_pencil {
          <p class="pencil-stamp">"This is a trial, and hasn’t been inked in."</p>
        }
        <p class="hint">
          "Write in the blue boxes, and touch any dotted figure to see where it came from."
        </p>
      </header>
      if desk.is_unreadable {
        <p class="alert warning" role="alert">
          "What this browser had saved couldn’t be read, so this is an older sheet or the sample bakery."
        </p>
      }
      <tabs.Tabs
        id="sides"
        aria-label="Sides of the sheet"
        items={Side.all}
        selected={@side}
        on.select={@side = value}
      >
        view label(tab) { {tab.title} }
      </tabs.Tabs>
      <tabs.Panel id="sides">
        match @side {
          :production => <Production/>
          :formulas => <FormulaBook/>
        }
      </tabs.Panel>
    </main>
    <Margin/>
    <toasts.ToastList/>
    <dialog.ConfirmDialog/>
  </div>
}

view Tools() {
  <div class="tools">
    <button class="ghost small pencil" disabled={desk.is_in_pencil} on.click={start_what_if()}>
      <Icon name={icons.pencil}/>"What if…"
    </button>
    <button class="ghost small" disabled={not desk.can_undo} on.click={desk.step_back()}>
      <Icon name={icons.undo_2}/>"Undo"
    </button>
    <button class="ghost small" disabled={not desk.can_redo} on.click={desk.step_forward()}>
      <Icon name={icons.redo_2}/>"Redo"
    </button>
    <button class="ghost small" on.click={await paper.print()}>
      <Icon name={icons.printer}/>"Print"
    </button>
  </div>
}

fn run(shortcut: Shortcut) {
  match shortcut {
    :undo => desk.step_back()
    :redo => desk.step_forward()
    :close => reading.close()
  }
}
