// One figure's arithmetic, set out line by line.
import ../state/desk
import ../state/reading
import ../working/arithmetic { Rounding }
import ../working/figures { Figure }
import ../working/ledger { Working }
import ../working/reasons { reason }
import ./entry { Entry }

pub view Sum(figure: Figure, depth: Int) {
  working = desk.sheet.ledger.entries.get(figure) else return

  <div class="sum">
    <p class="caption">{working.place}</p>
    <h3>{working.name}</h3>
    if figure is :typed(field) {
      <p class="typed">
        "You typed this" <Entry key={working.label()} field={field} label="What you typed"/>
      </p>
    } else if figure.is_typed() {
      <p class="typed">
        "It held this when you marked it " <strong>{working.amount.text()}</strong>
      </p>
    } else {
      <Steps working={working} depth={depth}/>
      <Answer working={working}/>
      if reason(figure, working.sources().first()) is some(why) { <p class="reason">{why}</p> }
    }
  </div>
}

view Steps(working: Working, depth: Int) {
  if working.steps.is_empty() { <p class="reason">"Nothing on the sheet adds to this."</p> }
  for at, step in working.steps key at {
    sign = if at == 0 { "" } else { step.operation.sign }
    match step.operand {
      :figure(source) => <FigureLine
        figure={source}
        sign={sign}
        within={working.place}
        aria-expanded={reading.trail.get(depth + 1) == source}
        on.click={reading.unfold(depth, source)}
      />
      :constant(name, amount) => <div class="line">
        <Parts sign={sign} name={name} amount={amount.text()}/>
      </div>
    }
  }
}

view Answer(working: Working) {
  exact = desk.sheet.ledger.exact(working.steps)
  amount = working.amount

  <div class="answer">
    if exact.unrounded_text(amount.unit) is some(unrounded) {
      how = rounding_words(working.rounding, amount.number > exact.floor(amount.unit))
      <div class="line"><Parts sign="=" name="" amount={unrounded}/></div>
      <div class="line"><Parts sign="" name={how} amount={amount.text()}/></div>
    } else {
      <div class="line"><Parts sign="=" name="" amount={amount.text()}/></div>
    }
  </div>
}

table rounding_words(rounding: Rounding, went_up: Bool) -> Str {
  :to_add_up | true  => "rounded up, so that the shares add up"
  :to_add_up | false => "rounded down, so that the shares add up"
  _          | true  => "rounded up"
  _          | false => "rounded down"
}

// A line that names a figure, and its place too unless that's `within`.
pub view FigureLine(figure: Figure, sign: Str, within: Str = "", ...button) {
  working = desk.sheet.ledger.entries.get(figure) else return
  place = if working.place == within { "" } else { working.place[..] }

  <button type="button" class="line plain" class.by-hand={figure.is_typed()} ...>
    <Parts sign={sign} name={working.name} place={place} amount={working.amount.text()}/>
  </button>
}

view Parts(sign: Str, name: Str, amount: Str, place: Str = "") {
  <span class="sign" class.worded={sign.has(' ')}>"{sign} "</span>
  <span>
    "{name} " if not place.is_empty() { <small>"{place} "</small> }
  </span>
  <span class="amount">{amount}</span>
}
