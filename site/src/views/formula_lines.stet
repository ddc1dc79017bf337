import icons { Icon }
import unicode { name_key }
import widgets/combobox
import ../rules/amounts { Amount }
import ../rules/book { Id, Kind, Line }
import ../rules/formulas { Ingredient, can_remove_line, names_a_tub, offers }
import ../rules/plan { total_percent }
import ../state/desk
import ./box { takes_back_typing }
import ./entry { Entry }
import ./hydration { Hydration }

// A formula's ingredients, with the hydration that their percentages come to.
pub view FormulaLines(formula: Id, name: Str, lines: [Line]) {
  flour = Amount {
    number: total_percent(lines.filter(line => line.kind == :flour)),
    unit: :percent,
  }

  is_soaker = desk.book.prep(formula)?.is_levain() == false

  <ul tabindex="-1">
    for line in lines {
      <li>
        <span class="ingredient" class.homemade={line.kind.is_from_tub()}>{line.name}</span>
        <Entry field={:percent(line.id)}/>
        <button
          class="ghost icon small"
          aria-label="Take {line.name} out of {name}"
          disabled={not can_remove_line(desk.book, formula, line)}
          on.click={desk.make([:remove_line(formula, line.id)])}
        >
          <Icon name={icons.x}/>
        </button>
      </li>
    }
  </ul>
  <AddIngredient formula={formula} name={name} lines={lines}/>
  if not is_soaker and flour.number != book.hundred_percent {
    <p class="flours">
      "The flours come to {flour.text()}, and not 100%. The sheet keeps these proportions as they stand."
    </p>
  }
  <Hydration mix={:formula(formula)}/>
}

view AddIngredient(formula: Id, name: Str, lines: [Line]) {
  var typed = ""
  live options = offers(desk.book, formula, @typed)
  live is_refused =
    names_a_tub(desk.book, @typed) and not @options.any(it => name_key(it.name) == name_key(@typed))
  live is_here = lines.any(line => name_key(line.name) == name_key(@typed))

  fn add(ingredient: Ingredient) {
    desk.make([:add_line(formula, ingredient)])
    @typed = ""
  }

  <div
    class="adding"
    on.keydown={if not @typed.is_empty() and takes_back_typing(event) { @typed = "" }}
  >
    <combobox.Combobox
      aria-label="Add to {name}"
      placeholder="Add an ingredient…"
      maxlength="40"
      text={@typed}
      options={@options}
      mode={:auto_highlight}
      no_options={if @is_refused { none } else { "That’s here already, or can’t go in this." }}
      on.input={@typed = value}
      on.pick={add(value)}
    >
      view row(ingredient) {
        "{ingredient.name} " <small>{counts_as(ingredient.kind)}</small>
      }
    </combobox.Combobox>
    // Enter closes the list, so this can't be said there.
    <p class="refusal" role="status">
      if @is_refused {
        if @is_here { "That’s here already. " }
        "“{unicode.trim(@typed)}” is made here, so it can’t come from the stores. "
        "A bread gets its starter through a levain."
      }
    </p>
  </div>
}

table counts_as(kind: Kind) -> Str {
  :flour => "counts as flour"
  :water => "counts as water"
  :other => "neither flour nor water"
  else   => "made here"
}
