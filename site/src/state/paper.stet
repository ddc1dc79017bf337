// Whether the sheet is being printed, when nothing may wait behind a button.
pub var is_printing = false

task follow_the_printer {
  loop {
    await Window.wait_for(["beforeprint"])
    @is_printing = true
    await Window.wait_for(["afterprint"])
    @is_printing = false
  }
}
