// What lies beside the sheet, or on a narrow screen slides up over the foot of it.
import ../state/reading
import ./working { WorkingSlip }

pub view Margin() {
  <aside class.idle={reading.trail.is_empty()}>
    if reading.trail.is_empty() { <Guide/> } else { <WorkingSlip/> }
  </aside>
}

view Guide() {
  <section class="slip guide">
    <header><h2>"How to use this sheet"</h2></header>
    <p>
      <strong>"Touch any dotted figure. "</strong>
      "Its arithmetic unfolds here, line by line, down to something that you typed."
    </p>
  </section>
}
