# Tomorrow's Bake, Worked Backward

This page is a production sheet for a sourdough bakery. You enter tomorrow's orders, and it works back through baking loss, scrapings, mixer loads, soakers and levains to tonight's starter feed. Every figure opens to show its arithmetic. If someone pours too much, the sheet says what to add.

It runs in the browser, with no server, and saves there. It's written in Stet, whose pages are experimental, and it has only been tried in Chromium.

## Start it

    stet run --watch     # serves the page at http://127.0.0.1:8080, and needs Node 22.15 or later
    stet test --scripts  # runs the tests, some of which need Chromium
    stet prove           # proves the claims
    stet release         # writes the site to site/dist

## From an order to a rescue

The page opens on a sample bakery. You write in its blue boxes, and it works out the rest.

1. Under Orders, change the Baguette's 80 loaves to 90, and press Enter. That's too much for the mixer, so there are now two loads of 45. Each makes 16,000 g of dough.
2. The White levain grows to 13,021 g. At the top, the sheet says to feed 162 g of starter with 806 g of flour and 805 g of water tonight, and to keep 250 g of that back.
3. Touch a load's 16,000 g. Its working shows 45 loaves × 350 g + 250 g of scrapings, and each of those lines opens in turn.
4. "Baguette, load 1" calls for 5,452 g of water. Suppose that you pour 5,800 g, and write that under Actual. You're told to add 527 g of flour, 131 g of levain, 11 g of salt and 2 g of malt. That makes 1,019 g of spare dough, and the levain will stretch, with 248 g to spare.
5. Press "I've added these" to record the additions. "Undo this rescue" then puts every figure back as it was before you poured.

## The rules

A *bowl* is anything that's weighed up in one go: a mixer load, a soaker, a levain or the feed. A *tub* is what other bowls draw on: a soaker, a levain, the feed or the jar. Everything else comes from the *stores*, which never run short. A bowl is *made* once you've marked it so.

### Working at the sheet

- Orders and settings are on the sheet, and the breads, soakers, levains and starter are under Formulas. A weight can be typed as `9195`, `9,195` or `9.195 kg`. An order is at most 999 loaves, a loaf at most 5 kg, and starter to sell at most 20,000 g. Each box tells you its limits if you pass them.
- Any dotted figure unfolds beside the sheet, down to something that you typed. The deepest three sums stay open, and those above fold to a line each.
- +10 and "What if…" try changes in pencil, which you then ink in or rub out. Every figure that would change is listed. A made tub's shortage, loaves over the order and what the shop goes short are near the top. Pencil plans around marks, and can't change them.
- Your edits and marks are saved as you go, and Undo and Redo cover them. Ctrl+Z and Ctrl+Shift+Z do the same, even with the cursor in a box. While you're still typing, Ctrl+Z takes back just that typing, and Ctrl+Shift+Z does nothing. The browser's own undoing is turned off in the boxes.
- Print puts all of the side that's showing on paper, with every load and without the buttons.
- "Start a new day" wipes the actual weights and the marks, and puts the kept starter in the jar, or as much of it as the levains have left. That's at least 1 g, and none of it is what you were to pot up. If you keep nothing back, the jar is left for you to fill in.
- You can download a copy of your book under Formulas. It has no actual weights or marks, and opening one wipes those on the sheet. A sheet or a copy that gives no starter to sell has 0.
- The page warns you if it can't save, or can't read what it saved.

### Formulas and the plan

- Percentages are of the flour that's poured. An ingredient counts wholly as flour, as water or as neither. True hydration adds the flour and water inside starter, levains and soakers.
- A bowl shows the hydration of what it really holds. A formula's card goes by the percentages alone, to the nearest tenth, and a half goes up. Its flour and water are percentages to four places, and where rounding those would tip the tenth, the working has a line that makes up for it.
- A bread gets its starter through a levain. So "Add an ingredient…" refuses anything from the stores whose whole name, in any capitals, is Starter or one of your levains or soakers. The feed makes nothing for any other name, such as "Rye starter". Nor does it for such a line that's already in a book, or one whose name you later give to a levain.
- A loaf gets the least dough that bakes to its weight, and is never split between loads. What's still to mix of an order is spread evenly over the fewest loads, which take the lowest free numbers. No load is planned at more than the mixer holds, unless a single loaf is.
- A levain or a soaker makes what its doughs need, plus a margin for rescues and its scrapings, or nothing if they need none. The feed covers the levains likewise, and adds just what's kept back and what's to sell.
- The feed's old starter is its part of the formula rounded up, or all that the jar holds. If the jar is low, the feed takes more flour and water, and never makes less.
- The orders' loads and dough, the day's totals and the stores' "In all" count made bowls too. "Still to weigh" is all that the unmade bowls are to hold, with any rescues, whether or not their boxes are filled.

### Actual weights, top-ups and rescues

- An empty Actual box counts as weighed as planned. A weight under the plan gets a *top-up*. A new weight above the plan is an *overpour*, even in a bowl that has been rescued, and gets a *rescue*.
- A rescue brings each ingredient into proportion with the worst overpour, rounded down to a gram and never below its plan. It never takes anything out. If two overpours tie, the sheet names the one that was written first.
- "I've added these" records the additions, so that a second slip starts from what's really in the bowl. That finishes the rescue, and so does any weight that leaves nothing to add, even if the bowl goes short of levain. A finished rescue stays finished, even if a larger tub or a new formula gives its bowl more to add.
- Actual weights stay when the plan changes, whether by an order, a formula, a mark or a share of a made tub, and are held against the new plan. So a weight that was right can become an overpour. Weights whose load, ingredient or formula leaves the sheet are pointed out, and not counted.

### Undoing a rescue

- "Undo this rescue" takes back that bowl's latest rescue, even after a reload, and leaves each of its boxes as it was just before. Press it again for the one before. With nothing over, the button is "Clear these boxes", and empties them all.
- A rescue begins with a new weight that's over the plan, or that puts another of its bowl's boxes over, unless one is under way there. One is under way while it's unfinished, with something still over and more to add. It takes in all that's written, added or emptied in that bowl until another begins.
- If emptying a box leaves nothing over, the bowl has no earlier rescues to undo.
- A bowl can be over with no rescue on record, after its plan changes or on a sheet that was saved without rescues. Its rescue is then taken to have begun with the last new weight that's over today's plan, and was written while the bowl had nothing over that plan or nothing to add. A slip and hand-typed additions that an older version saved as one rescue are undone together.

### When a tub runs short

- A tub has left what it makes, with any rescue of its own, less its scrapings, any starter that's kept back or to sell, and what the bowls hold.
- Top-ups get that first, in the sheet's order, and rescues get the rest. A bowl goes short of what it can't have, and the stores don't make that up. So it may end below its plan, and can be marked like that. A levain that does has that much less for its doughs.
- Each overpour queues by itself at every tub. Whatever more it makes its bowl need goes to the back, and what the bowl already needed keeps its place. A bowl that comes to need less gives up its latest places first, and queues afresh if it needs that again. The working shows each turn, and quotes any weight that you've since written over.
- What you write in a bowl's box for that tub fills its earliest places. If you lower or empty the box, the bowl has those places still.
- After a change of order or formula, the queue is as if you had made the change before writing any weight. After an undo, it's as if that rescue had never been written.
- A tub is *overdrawn* when the bowls hold more than it can give. What a bowl goes short doesn't count toward that. If the tub isn't made, no planned weight moves, since those may be in their bowls already. Each bowl that draws on it is warned that the last one weighed goes short, and levains are told to set aside what's kept back and what's to sell first.

A bowl's card says whether each tub will stretch. It judges each tub by itself, and says so on each line that names it.

- A bowl that goes short of the tub says only that. One that's only planned short counts as going short, and so does one that names the tub twice and is short on either line.
- Any other overpoured bowl is warned if other bowls go short, even if the tub is overdrawn. The figure is all that bowls are planned short, plus all that top-ups go short. It leaves out what rescues and the shop go short.
- If that figure would be 0, the tub "will stretch", unless it's overdrawn or the rescue is too small to want any more of it.

### Bowls that are made

- "Mark as made" fixes what a bowl holds, along with each tub that it draws at least a gram from, and the rest is planned around them. Nothing is marked if any of those has something to add. Nor is it while a bread or a levain has no flour, which only happens in a copy that was edited by hand.
- "Not made after all" takes back one mark, unless a made bowl draws on it. The bowl gets back its boxes and its places in the queues.
- A made bowl keeps its ingredients, their names, its weights and its hydration through any change, though its heading follows its formula's name. It shows no percentages, boxes or rescue, doesn't say that it went short, and has no place in a queue. Its figures open down to the weights that it held when marked.
- A made bowl's formula can't be removed, and nor can a tub that it lists, even at 0 g.
- A made load counts for the whole loaves in its dough, less scrapings, at today's settings. The sheet says how many loaves are over the order. If it's the only load left, it keeps its number in its name, unless that's 1.
- Once the feed is made, the jar no longer bears on it, and isn't warned about.

### Sharing a made tub

- A made tub can't grow. Its scrapings, what made bowls took and any starter that's set aside come off first. If the unmade bowls need more than the rest, they share it in proportion to their needs, and a tie goes to the earlier on the sheet. A bowl that names the tub twice takes a share for each line.
- What's written in a box has left the tub. So each box that holds more than its share, in whole grams, keeps what it holds, and the others share the rest, until no box is over its share. Such a bowl is planned at what it holds, up to its full need, and only what's beyond that is an overpour. This is the only way that an actual weight moves a planned one before its bowl is marked.
- A bowl that's planned short still makes its full weight, from its ingredients from the stores. Its rescue still asks for the formula, so what that says it goes short includes the plan's shortage.
- What the tub says that it has left is after the boxes that are over their shares, and how short it is counts what they go without too. If it's overdrawn, the other bowls get none, and the warning is on the tub and not on each bowl.

### Starter that's kept back or to sell

- What's kept back comes first, what's to sell comes next, and the levains and their rescues come last. "Starter to sell" is an order like the loaves. It has no margin or scrapings of its own, and a new day leaves it as it is.
- The weight to pot up is that order, or else all that the feed can give after what's kept back and what's already in levains. That's what made levains hold, and what's written in the others' boxes. The list of where the feed goes and the summary's jar show it, unless the order is 0, and say how short the shop goes.
- How far the feed is overdrawn counts the whole order, including any that the shop goes short.
- Selling more from a made feed replans the unmade levains around the starter that's written in them, and can leave them none.

## What is proved

These hold of the finished sheet, whatever has been written on it. The names are those of the claims on `work_out`, unless it says otherwise. Those marked † have gaps, which follow the list.

- **Ingredients add up** to each bowl's total exactly (on `Bowl`, and `ingredients_add_up`). Unless the bowl is made or goes short, each is less than a gram from its part of the formula, and the loads and the feed are as described above.
- **The order is met** (`fills_the_book`). A bread's loads come to just its order, unless the made ones come to more, and each unmade tub covers its doughs.
- **A rescue never removes anything** that you wrote in a box, or that was planned for an empty one (`rescues_remove_nothing`).
- **A rescue asks for the formula** (`rescues_ask_for_the_formula`), and nothing from the stores goes short.
- **No top-up or rescue asks for more than its tub has left** (`serves_the_starter`, `serves_the_preps`). Top-ups come first, in the order of the bowls, and none goes short while any is left. While a bowl goes without a gram that it has needed ever since some weight was written, no bowl is given a gram that it came to need later.
- **A made bowl is left alone** at the weights of its mark, with nothing over or to add (`leaves_made_bowls_alone`).
- **A made tub is shared by need** (`shares_made_tubs_by_need`), to within a gram, around the boxes that keep what they hold. Those have at least their shares. A bowl is only planned short of a tub that's made, and the stores then make up its weight, each to within a gram.
- **You're never told to weigh more of a made tub than is left** (`never_overspends_a_made_tub`), by plans, top-ups and rescues together.
- **An actual weight only moves the plans of bowls that draw on a made tub** (`writing_moves_only_shares`).
- **No rescue or sale is given the starter that's kept back**† (`never_gives_away_kept_starter`). No rescue gets starter above its plan unless what's kept back and the shop's whole order are both there.
- **What's kept back and what's to sell are there at the end**† (`sets_the_starter_aside`). They only fall short by an overpour, or by what a made feed can't give. No levain is given what you're to pot up.
- **You're never told that a tub will stretch while it's overdrawn, or while a bowl is planned short of it or can't be topped up** (on `verdict_on`). An overpoured bowl that doesn't go short itself is warned just when another goes without.
- **Each figure equals the arithmetic that's shown for it** (on `Ledger` and `Sheet.new`), rounded as it says, and no working goes round in a circle. The figures for planned and made weights, additions, what a bowl, the other bowls, a tub or the shop goes short, what a bowl makes, the weight to pot up, and what a tub has left or spare are the very numbers that the rules above are about.

These hold of every edit, by the claims on `Day.apply`, `overpour_and_undo` and `clearing_restores_the_sheet`.

- **A mark stays as it is** until you take it back, start a new day or replace the book. No edit to a made bowl's boxes does anything.
- **Marking only adds marks,** each of a bowl with nothing to add, at the weights that it holds. Taking one back removes just that one, unless a made bowl draws on it.
- **A box holds what you last did to it.** Changing one box changes no other, and changing an order or a formula changes none.
- **Rescues begin and finish just as described above.**
- **Undoing takes back just the latest rescue,** whatever has happened since, and a bowl that's over always has one. Orders, formulas and other bowls' boxes stay as they are.
- **Overpouring and then undoing gives the whole bake back,** if that overpour began a rescue, as it always does in a bowl with nothing over or nothing to add. In between you may empty that bowl's boxes, or write in them until there's nothing to add, so long as something stays over, and then record additions.
- **Writing in an empty bowl and then clearing it gives the whole bake back** too.
- **A new day wipes the boxes and the marks, and changes only the jar besides,**† as described above.

### Where the proofs stop

The rules marked † have two gaps.

- **An overpour from a feed that isn't made lowers no other levain's plan.** The plans can then ask for more than the feed has, by up to that overpour, and so for starter that's kept back or to sell. The sheet warns you. For example, sell 600 g and write 1,600 g for the White levain's starter. You're to pot up 435 g, which is all that's left, and the Rye sour still lists 255 g. It needn't be anyone's slip, since a smaller order can turn a right weight into an overpour, and undoing the feed's own rescue can overdraw it. A levain or a soaker that isn't made is the same.
- **Starter only counts as already in a levain once it's written or marked.** If one levain was weighed with its box left empty, and another was overpoured, the weights to pot up and for tomorrow's jar can be more than is there. With 1,400 g in that example, the summary's jar says to keep 250 g and pot up 600 g, with no warning, though weighing the Rye sour leaves just 630 g.

All of the proofs have these limits.

- They cover calculations that finish. It isn't proved that none panics.
- Several need a well-formed book, whose formulas have their own ids and draw only on the stage before, and whose marks are each of a different bowl in it. It's proved that an opened copy is like that, and that no edit spoils it.
- They end at the figures. They don't say where the page draws each one, or which edit a button makes.
- A figure can equal its arithmetic when that's the wrong arithmetic. Only those named above are tied to a rule.

Some things are checked each time that the sheet is worked out, and it panics if one fails. The book has to be well formed, with a different id for each ingredient. If anything is marked, each bread and levain has to have a flour. No figure may be entered twice, used before it's worked out, or divided by zero.

## What is only tested

- None of those checks fails, on generated bakeries and overpours.
- The right bowls are marked with the one that you chose, and a mark is only refused for the reasons above. A made bowl's hydration never changes, and its formula can't be removed.
- A plain model agrees on who gets the odd gram of a made tub, and so on which boxes are over their shares. It also agrees on the numbers of the loads, and that top-ups go in the page's order.
- A sale moves no planned weight of a levain or a dough until the feed is made.
- A heavier weight from the stores never lowers what another bowl is told to add. The proofs don't compare one sheet with the next.
- Hydration, spare dough, loaves over the order, the day's totals and the stores have the right arithmetic. A formula's hydration rests on nothing but percentages.
- Following a working ends at something that you typed. A zero may end at a sum of nothing instead.
- A tub is said to be overdrawn just when the figure in that warning is below zero.
- The right one of two equal overpours is named, the right ingredients are refused, and each box reads what's typed and sets its own number.
- Pencil lists what would change, and keeps clear of what another tab adds.
- All that the page draws and does is only tested. That includes which warnings and verdicts a card prints, which weights "I've added these" records, Undo and its keys, saving, reloading, editing formulas and the example above.
- test/print.mjs reads the PDFs that Chromium prints. A canceled print is only imitated there.

Nothing has been printed on real paper. That a save outlasts a killed browser has only been tried by hand.

## Known limits

- If you keep back more than a made feed holds, the summary's jar still says to keep all of it. Only the feed's own section warns.
- Levain that's written in a load stops counting if that load leaves the sheet. Its tub can then say that it has some to spare when it's really short, and only the top of the sheet mentions the load.
- With some 3,700 loads, an edit can take 0.7 s, or 1.9 s in pencil.
- On paper, an ingredient named by one very long word, such as 38 letters, pushes the Add column off its card. On a touch screen, a warning can cover "Rub it out" while it shows.

## The code

The program is in site/src. Neither rules/ nor working/ has any vars or views.

| Place | What's there |
|-|-|
| rules/ | The book, the plan and the edits. Start at `work_out` in bake.stet, and `Day.apply` in day.stet. |
| rules/made_tubs/ | The *sharing* of a made tub, which moves planned weights. |
| rules/additions/ | The *serving* of top-ups and rescues from any tub, which moves none. |
| rules/promises/ | The terms of the claims, by subject. Nothing there runs. |
| working/ | The ledger, which holds each figure with its arithmetic. The terms of its claims are in entered.stet and sums.stet. |
| state/ | What's saved, penciled and open. |
| views/ | What the page draws. |

Lemmas are in the proofs/ folders. Tests are beside what they test, apart from test/print.mjs, which needs the built site. They name the sample's lines through rules/sample_days.tests, and generate days through rules/drawn_days.tests. Keep each spec function and plain model apart from the code that it checks, even where they look alike.

The page uses Stet's look, data_table, undo, tabs, dialog, toasts, combobox, shortcuts, the file button of uploads, and icons. It leaves out these parts.

- **data_table isn't used for a bowl or for the changes.** A bowl needs a totals row and a second line under a levain. The changes came out in order of name, and too wide for the slip.
- **tree_view isn't used for the working.** That can be twenty sums deep, which leaves no room to indent, and a sum's answer has to come under its lines.
- **panes isn't used.** The sheet scrolls and prints as one long page, while panes fill their parent.
- **dialog's Sheet isn't used for the working on a phone.** It's modal, and the figures behind have to stay touchable.
