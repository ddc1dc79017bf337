// Whether what waits behind a button is drawn for the printer. Only the print styles show it, so
// the screen is the same even if the browser never says that printing is over.
pub var is_printing = false

// The page hears nothing until `Window.print` returns, so the sheet has to be ready before that.
pub fn print() {
  @is_printing = true
  await next_draw()
  Window.print()
}

task hear_printing_begin {
  loop {
    await Window.wait_for(["beforeprint"])
    @is_printing = true
  }
}

task hear_printing_end {
  loop {
    await Window.wait_for(["afterprint"])
    @is_printing = false
  }
}
