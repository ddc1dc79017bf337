// Tonight's starter feed, and where every gram of it goes.
import icons { Icon }
import ../rules/fields { cells_of }
import ../rules/plan { usual_seed }
import ../state/desk
import ../working/final_figures { final_total, final_weight }
import ./bowl_card { BowlCard, Remainder }
import ./entry { Entry }
import ./number { Number }
import ./tub_words { leftover_title }

pub view Feed() {
  feed = desk.sheet.bake.feed
  is_made = desk.book.is_marked(feed.id)

  <p class="facts">
    <span>"In the jar now " <Entry field={:in_jar}/></span>
    <span>"Keep back for tomorrow " <Entry field={:kept}/></span>
    <span>"Starter to sell " <Entry field={:to_sell}/></span>
  </p>
  if not is_made and usual_seed(desk.book.starter, feed.total) > desk.book.starter.in_jar {
    <p class="alert warning">
      "The jar has less than this feed usually takes, so flour and water make up the weight. "
      "Start it earlier, or keep it warmer."
    </p>
  }
  <div class="cards">
    <BowlCard bowl={feed}>
      if is_made {
        <Remainder kind={:starter}/>
      } else {
        "leaves " <Number of={:left(:jar)}/> " of the old"
      }
    </BowlCard>
    <Accounts/>
  </div>
}

view Accounts() {
  tubs =
    desk.book.preps.map(prep => desk.sheet.bake.tub(prep.id)).filter(tub => tub.target_total() > 0)
  is_overdrawn = desk.overdrawn.has(:starter)

  <dl class="accounts" aria-label="Where the feed goes">
    <div class="kept">
      <dt><Icon name={icons.lock}/>"Set aside first, and never spent "</dt>
      <dd><Number of={:typed(:kept)}/></dd>
    </div>
    if desk.sheet.ledger.has(:to_pot) {
      <div><dt>"To sell "</dt><dd><Number of={:to_pot}/></dd></div>
    }
    if desk.sheet.ledger.has(:shop_short) {
      <div class="short">
        <dt>"Ordered, but not there to sell "</dt><dd><Number of={:shop_short}/></dd>
      </div>
    }
    for cell in cells_of(tubs, :starter) key cell.line {
      <div>
        <dt>"To {desk.sheet.ledger.name_of(cell.bowl)} "</dt>
        <dd><Number of={final_weight(desk.sheet.ledger, cell)}/></dd>
      </div>
    }
    <div class.short={is_overdrawn}>
      <dt>"{leftover_title(is_overdrawn, desk.book.is_tub_made(:starter))} "</dt>
      <dd><Number of={:left(:starter)}/></dd>
    </div>
    <div><dt>"Left on the tub "</dt><dd><Number of={:typed(:tub_scrapings)}/></dd></div>
    <div class="total">
      <dt>"The whole feed "</dt>
      <dd><Number of={final_total(desk.sheet.ledger, desk.sheet.bake.feed.id)}/></dd>
    </div>
  </dl>
}
