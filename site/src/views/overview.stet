// The head of the sheet, which runs from tomorrow's loaves back to what she has to do tonight.
import ../rules/bowls { BowlId }
import ../rules/fields { cell_of }
import ../state/desk
import ../state/reading
import ../working/final_figures { final_total, final_weight }
import ../working/flow { Flow, Strand }
import ./anchors { anchor_of }
import ./loaf { Loaf }
import ./marking { Stamp }
import ./number { Number }

pub view Overview() {
  live map = Flow(desk.book, desk.sheet)

  <section class="overview" aria-label="At a glance">
    <p class="caption loaves">"Tomorrow’s loaves: " <Number of={:all_loaves}/></p>
    <ul class="breads">
      for bread in @map.breads {
        first = desk.sheet.bake.bowls_of(bread.id)[0]
        <li>
          <Loaf shape={bread.shape}/>
          <span class="named">
            <a href="#{anchor_of(first.id)}">"{bread.name} "</a>
            if desk.sheet.ledger.has(:loaves_made(bread.id)) {
              <Stamp><Number of={:loaves_made(bread.id)}/> " made "</Stamp>
            }
          </span>
          <Number of={:typed(:ordered(bread.id))}/>
        </li>
      }
    </ul>
    <Strands map={@map} strands={@map.to_tubs}/>
    <p class="caption draw-on">"draw on"</p>
    <ul class="tubs">
      for formula in @map.tubs {
        tub = BowlId { formula }
        <li>
          <span class="named">
            <a href="#{anchor_of(tub)}">"{desk.book.prep(formula)?.name else ""} "</a>
            if desk.book.is_marked(tub) { <Stamp>"Made "</Stamp> }
          </span>
          <Number of={final_total(desk.sheet.ledger, tub)}/>
        </li>
      }
    </ul>
    <Strands map={@map} strands={@map.to_feed}/>
    <Tonight/>
  </section>
}

// A strand lights up while the open working passes along it.
view Strands(map: Flow, strands: [Strand]) {
  <div class="strands">
    <svg viewBox="0 0 100 100" preserveAspectRatio="none" aria-hidden="true">
      for at, strand in strands key at {
        <path
          d="M0 {strand.from} C50 {strand.from} 50 {strand.to} 100 {strand.to}"
          stroke-width="{map.width_of(strand)}"
          class.lit={strand.cells.any(cell => reading.trail.has(:weight(cell)))}
        />
      }
    </svg>
  </div>
}

view Tonight() {
  feed = desk.sheet.bake.feed

  <div class="tonight">
    <h2>
      if desk.book.is_marked(feed.id) {
        <a href="#feed">"The feed "</a> <Stamp>"Made"</Stamp>
      } else {
        <a href="#feed">"So tonight, feed"</a>
      }
    </h2>
    for row in feed.rows key row.line.id {
      <p>
        <strong><Number of={final_weight(desk.sheet.ledger, cell_of(feed, row))}/></strong>
        <span>
          if row.line.kind == :jar { " Starter" } else { " {row.line.name}" }
        </span>
      </p>
    }
    <small>"and keep " <Number of={:typed(:kept)}/> " of it back"</small>
    if desk.sheet.ledger.has(:to_pot) {
      <small>" Pot up " <Number of={:to_pot}/> " to sell"</small>
    }
    if desk.sheet.ledger.has(:shop_short) {
      <small class="short">" That’s " <Number of={:shop_short}/> " short of the order"</small>
    }
  </div>
}
