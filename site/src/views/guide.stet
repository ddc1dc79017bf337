// What the margin says until she touches a figure.
import ../rules/fields { cell_of }
import ../state/desk
import ../state/reading
import ./what_if { try_ten_more }

pub view Guide() {
  live example = desk.book.breads.max_by(bread => bread.ordered)

  <section class="slip">
    <header><h2>"How to use this sheet"</h2></header>
    <p>
      <strong class="pen">"Write in the blue boxes. "</strong>
      "All the rest is worked out from those, and from your formulas."
    </p>
    <p>
      <strong><span class="marked">"Touch any dotted figure. "</span></strong>
      "Its arithmetic unfolds here, line by line, down to something that you typed."
      <button class="small" on.click={trace_the_feed()}>"Trace tonight’s feed back"</button>
    </p>
    <p>
      <strong class="penciled-words">"Try a change in pencil. "</strong>
      "See everything that it would move, and then ink it in or rub it out."
      if @example is some(bread) {
        <button class="small pencil" key={bread.id} on.click={try_ten_more(bread.id)}>
          "{bread.name}: what about ten more?"
        </button>
      }
    </p>
    <p>
      <strong class="red">"Poured too much? "</strong>
      "Write what the scale says under Actual. You’re told what to add, how much dough is spare, and whether the levain will stretch."
    </p>
  </section>
}

fn trace_the_feed() {
  reading.open(:weight(cell_of(desk.sheet.bake.feed, desk.sheet.bake.feed.rows[0])))
  reading.unfold_to_the_end()
}
