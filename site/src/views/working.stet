// The slip beside the sheet, on which a figure unfolds.
import icons { Icon }
import ../state/desk
import ../state/reading
import ../working/figures { Figure }
import ../working/trails { uses_of }
import ./sum { FigureLine, Sum }

// A working can be twenty sums deep. The deepest few stay open, and the rest fold to a line each.
const open_sums = 3

pub view WorkingSlip() {
  task follow_the_trail {
    restart on reading.trail

    Window.scroll_into_view("sum-{reading.trail.size - 1}")
  }

  top = reading.trail.first() else return
  deepest = reading.trail.last() else return

  <section class="slip" id="working" aria-label="Working" tabindex="-1">
    <header>
      <h2>"The working"</h2>
      <button class="ghost icon small" aria-label="Close the working" on.click={reading.close()}>
        <Icon name={icons.x}/>
      </button>
    </header>
    <ol aria-live="polite">
      for depth, figure in reading.trail key depth {
        <li id="sum-{depth}">
          if depth < reading.trail.size - open_sums {
            <FigureLine figure={figure} sign="↓" class="folded" on.click={reading.back_to(depth)}/>
          } else {
            <Sum figure={figure} depth={depth}/>
          }
        </li>
      }
    </ol>
    if not desk.sheet.ledger.sources(deepest).is_empty() {
      <button class="small" on.click={reading.unfold_to_the_end()}>
        <Icon name={icons.arrow_down_to_line}/>"Follow it down to what I typed"
      </button>
    }
    if reading.trail.size == 1 { <Uses figure={top}/> }
  </section>
}

view Uses(figure: Figure) {
  live uses = uses_of(desk.sheet.ledger, figure)

  if @uses.is_empty() { return }
  <div class="uses">
    <p class="caption">"Going forward, it goes into"</p>
    for at, next in @uses key at {
      <FigureLine figure={next} sign="→" on.click={reading.open(next)}/>
    }
  </div>
}
