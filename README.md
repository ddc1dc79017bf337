# Tomorrow's Bake, Worked Backward

A production sheet for a sourdough bakery. It works from tomorrow's orders back through baking loss, bowl scrapings, mixer loads, soakers and shared levains to tonight's starter feed. It runs in the browser, with no server, and saves there.

It's written in Stet, whose pages are experimental. It has only been tried in Chromium.

    stet run --watch    # serves the page, and needs Node 22.15 or later
    stet test --scripts # some of the tests need Chromium
    stet prove
    stet release        # writes the site to site/dist

## Using it

- **Write in the blue boxes.** Orders and settings are on the sheet, and the breads, soakers, levains and starter are under Formulas. A weight can be typed as `9195`, `9,195` or `9.195 kg`.
- **Ctrl+Z and Ctrl+Shift+Z** do what Undo and Redo do, even with the cursor in a box. While you're still typing in one, Ctrl+Z takes back all of that typing and nothing else, and Ctrl+Shift+Z does nothing. The browser's own undoing is turned off in the boxes, so none takes a number that you didn't type.
- **A bread gets its starter through a levain.** So "Add an ingredient…" refuses anything from the stores that's named Starter, or named as one of your levains or soakers, in any capitals, and says why. It goes by the whole name alone. Any other, such as "Rye starter", is taken to come from the stores, and the feed makes none for it. So is such a line that's already in a book, or one whose name you later give to a levain.
- **Touch any dotted figure,** and its arithmetic unfolds beside the sheet. Each line opens in turn, down to something that you typed. The deepest three sums stay open, and those above fold to a line each.
- **Press +10, or "What if…",** to try changes in pencil. Every figure that would change is listed. Ink it in, or rub it out.
- **After an overpour, write the weight under Actual.** The sheet says what to add, how much dough is spare and whether the levain will stretch. This works for a soaker, a levain or the feed too. "I've added these" records the additions, so that a second slip starts from what's really in the bowl. That finishes the rescue, and so does any weight of yours that leaves nothing to add, even if the bowl goes short of levain.
- **Write less than the plan, and you're told to top up,** as far as the tub allows. A top-up gets only what its tub has left after scrapings, what's kept back or to sell, and what the bowls hold. Top-ups come before rescues, in the sheet's order. The bowl goes short of the rest, so it may end below its plan and be marked, and what it goes short doesn't count as overdrawn.
- **"Undo this rescue"** takes back that bowl's latest rescue, even after a reload, and leaves each of its boxes as it was just before. Press it again for the one before. A rescue begins with an overpour in a bowl that has nothing over or nothing to add, or with the first since a rescue was finished there. It takes in all that's written, added or emptied there until another begins. With nothing over, the button is "Clear these boxes", and empties them all.
- **"Mark as made"** fixes what a load, a soaker, a levain or the feed holds, along with the tubs that it draws on, and the rest is planned around them. An empty box counts as weighed as planned. If any of those bowls has something to add, nothing is marked. "Not made after all" takes back one mark, unless a made bowl draws on it.
- **"Start a new day"** wipes the actual weights and the marks, and puts the kept starter in the jar, less any that you wrote has gone into a levain, or that a made levain holds.
- **Print** puts all of the side that's showing on paper, with every load and without the buttons, and leaves the screen as it was.
- **Download a copy of your book** under Formulas. It has no actual weights or marks, and opening one wipes those on the sheet.

The owner has accepted what Ctrl+Z does while you type, that Print puts just the side that's showing on paper, and this.

- A levain that ends below its plan has that much less for its doughs, and is overdrawn if its margin doesn't cover that.

## Bowls that are made

- A made bowl keeps its ingredients, weights and hydration through any change of order, formula or setting, and its formula can't be removed. It has no boxes to write in, no rescue and no place in a queue. Its figures open down to the weights that it held when marked.
- A made load counts for the whole loaves in its dough, less scrapings, at today's settings. The rest of the order is spread evenly over the fewest loads, which take the lowest free numbers. The sheet says how many loaves are over the order.
- A made tub has left what it holds, less scrapings, what made bowls took and any starter that's kept back or to sell. If the other bowls need more, they share that in proportion to their needs, and a tie goes to the earlier on the sheet. If it's below nothing, they get none, and the sheet warns you.
- What's written in a box has left a made tub. So each box that holds more than its share keeps what it holds, and the others share the rest by need, until no box is over its share. Such a bowl is planned at what it holds, up to its full need, and only what's beyond that is an overpour. So a written weight can move planned ones, but only in bowls that draw on a made tub.
- A bowl that goes short still makes its full weight, from its ingredients from the stores. Rescues get what's left after that.
- Marks are saved, and Undo and Redo cover them. Pencil plans around them, and can't change them.

The owner has accepted these.

- A made bowl shows what it holds, without percentages or boxes. Its ingredients keep the names that they had, and its heading follows its formula's name. It no longer says that it went short.
- The orders' loads and dough, the day's totals and the stores' "In all" count made bowls too. "Still to weigh" is all that the unmade bowls are to hold, with any rescues, whether or not their boxes are filled.
- A rescue in a bowl that's planned short still asks for the formula. What it says that the bowl goes short is the whole shortfall, and includes the plan's.
- Marking a bowl, or taking a mark back, is like a change of order for the other bowls. Their actual weights stay, and are held against the new plan. A bowl that's no longer made has its old places in the queues.
- Starter in a made levain counts as poured when a new day fills the jar.
- Nothing can be marked while a bread or a levain has no flour, since that might have nothing to make up its weight with. Only a copy that was edited by hand can be like that.
- What a made tub says that it has left is after the boxes that are over their shares, and how short it is counts what they go without too. If they overdraw it, the warning is on the tub, and not on each bowl.
- When a written weight moves a bowl's plan, that's like a change of order for its other boxes. So flour that was weighed for a bowl that was short becomes an overpour if the bowl gets more levain after all. If a weight in the same bowl did that, it begins the rescue, and "Undo this rescue" takes it back.

The tickets left these open too.

- A bowl draws on a tub if it holds at least a gram of it. A tub that a made bowl lists at 0 g isn't marked with it, but stays in the book.
- A bowl that names a tub twice takes a share for each line.
- A box is held against its share in whole grams.
- A made load that's the only one left keeps its number in its name, unless that's 1.
- Once the feed is made, the jar no longer bears on it, and isn't warned about.
- In pencil, a made tub's shortage and any loaves over the order are near the top of the list.

## Whether a tub will stretch

A bowl's card says this of each levain, soaker or starter that it draws on.

- A bowl that goes short of the tub says only that.
- An overpoured bowl that has or gets all that its rescue wants is warned if other bowls go short, even if the tub is overdrawn. The figure is all that bowls are planned short of that tub, plus all that top-ups go short of it. What a rescue goes short above that doesn't count, and nor does what the shop goes short.
- If that figure would be 0, the tub "will stretch", unless it's overdrawn.

The owner has accepted these.

- A bowl that names a tub twice is warned on each line.
- An overpour can be too small for its rescue to want any more of a tub. That bowl is still warned if others go short. If none does, it says nothing of that tub.
- A bowl that's only planned short counts as going short itself. So does one that names a tub twice, and is short on either line.
- Each tub is judged by itself, so a bowl that goes short of its levain can be warned that others go short of its soaker.

## Starter to sell

- **"Starter to sell"** is beside the feed's other boxes, and takes 0 to 20,000 g. Tonight's feed makes that much more, with no margin or scrapings of its own. It's 0 on earlier sheets and copies.
- It comes ahead of the levains and of any rescue. If the feed is made, it comes off before the unmade levains share what's left.
- The list of where the feed goes and the summary's jar show the weight to pot up, unless the box holds 0.
- It's an order like the loaves, in pencil, Undo, saving and copies. A new day leaves it as it is, and puts none of it in the jar.

The owner has accepted these.

- **What's kept back comes ahead of what's to sell,** since the brief says that it's never spent. So the weight to pot up is the order, or else all that the feed can give after what's kept back and the starter that's already in levains. That's what made levains hold, and what's written in the others' boxes.
- It's only less than the order if a made feed is too small, or too much starter is already in levains. The list and the summary's jar then say how short the shop goes.
- How far the feed is overdrawn counts the whole order, including any that the shop goes short.
- Selling more from a made feed replans the unmade levains around the starter that's written in them, and can leave them none.

The ticket left these open too.

- Until the feed is made, an overpour of starter moves no planned weight. The levains are warned as before, and told to set aside what's to sell too. So the last levain goes short before the shop does.
- In pencil, what the shop goes short is near the top of the list.

## The rules that it keeps

These are proved of the finished sheet, whatever has been written on it. Those marked † are only proved in part, and their gaps follow the list.

- **Ingredients add up.** Every bowl's planned weights come to its total exactly. Unless the bowl is made or goes short, each is less than a gram from its share of the formula. In an unmade feed, the old starter is its share rounded up, or all that the jar holds, and its food shares out the rest. Until its bowl is marked, an actual weight only moves planned ones in bowls that draw on a made tub.
- **A made bowl is left alone.** It's on the sheet with just the ingredients and weights of its mark, with no overpour and nothing to add.
- **You're never told to weigh more of a made tub than is left to give,** by plans, top-ups and rescues together, after what made bowls hold and what's written in any box. A box that keeps what it holds has at least its share, and is only overpoured beyond its full need. No other box is over its share, and those bowls get all that they need, or else share the rest by need, to within a gram.
- **A bowl is only planned short of a tub that's made.** Its ingredients from the stores then make up the weight, each to within a gram of its share.
- **The order is met.** A loaf gets the least dough that bakes to its weight. A bread's made and unmade loads come to just its order, unless the made ones come to more. The unmade ones, less their scrapings, are exactly the dough for the rest, in whole loaves, spread evenly over the fewest loads. No unmade load is planned at more than the mixer holds, unless a single loaf is.
- **Each unmade tub covers its doughs.** A levain or a soaker is planned at what they need, plus its margin and scrapings, or at nothing if they need none. The feed covers the levains likewise, and has just what's kept back and what's to sell besides.
- **The sheet never spends the starter that's kept back.**† It's all there after every levain, every rescue and the potting up. Once the feed is made, that's as much of it as isn't in levains already.
- **No levain or rescue is given the starter that you're to pot up.**† No rescue gets starter above its plan unless what's kept back and the shop's whole order are both there.
- **Potting up never touches what's kept back.**† You pot up the order, or else all that's neither kept back nor already in a levain. The shop only goes short by an overpour, or by what a made feed can't give.
- **A rescue never removes anything.** No unmade bowl is to end with less of an ingredient than you last wrote in its box, or than was planned if the box is empty.
- **A rescue asks for the formula.** Each ingredient is brought into proportion with the worst overpour, rounded down to a gram, and never below its planned weight. Nothing from the stores goes short.
- **No top-up or rescue asks for more than its tub has left,** at any levain or soaker, the feed or the jar. Top-ups get what's left after what the bowls hold, in the order of the bowls, and rescues get the rest. None goes short while any is left.
- **What's spare goes to whatever has been needed longest.** While a bowl goes without a gram that it has needed ever since some weight was written, no bowl is given a gram that it came to need later.
- **You're never told that a tub will stretch while a bowl is planned short of it, or can't be topped up from it.** An overpoured bowl that draws on it, and doesn't go short itself, is warned just when another bowl goes without, and the figure is all that those plans and top-ups go short.
- **Each figure equals the arithmetic that's shown for it,** rounded as it says, and no working goes round in a circle. The figures for planned and made weights, additions, shortfalls, what a bowl makes, the weight to pot up, what the shop goes short and what a tub has left, is short or has spare are the very numbers that the rules above are about.

† The rules about starter that's set aside have two gaps. REVIEWS.md has a case of each, among its questions.

- **An overpour from a feed that isn't made lowers no other levain's planned weight.** The plans can then ask for more than the feed has, by up to that overpour, and so for starter that's kept back or to sell. The sheet warns you. That needn't be anyone's slip. A weight that was right, or that "I've added these" recorded, counts as an overpour if its plan shrinks afterward, as after a smaller order. Undoing the feed's own rescue can overdraw it too. A levain or a soaker that isn't made is the same.
- **Starter only counts as already in a levain once it's written or marked.** If a levain was weighed with its box left empty, and another was overpoured, the weight to pot up and the weight in tomorrow's jar can be more than is really there.

These are proved of every edit. Those about boxes and rescues are about bowls that aren't made.

- **A mark stays as it is** until you take it back, start a new day or replace the book. No edit to a made bowl's boxes does anything.
- **Marking only adds marks,** each of a bowl with nothing to add, at the weights that it holds. Taking one back removes just that one, and is refused just when a made bowl draws on it.
- **A box holds what you last did to it.** Writing in one, topping it up or emptying it changes no other. Changing an order or a formula changes none.
- **Just the right overpours begin a rescue:** a new weight that's over the plan, or that puts another of its bowl's boxes over, in a bowl that has nothing over, nothing to add, or no rescue under way.
- **A weight finishes a rescue just when it leaves nothing to add.** That goes on record as "I've added these" does.
- **Overpouring and then undoing gives the whole bake back,** whatever the bowl held before, if that overpour began a rescue, as it always does in a bowl with nothing over or nothing to add. In between you may empty that bowl's boxes, or write in them until there's nothing to add, so long as something stays over, and then record additions.
- **Undoing takes back just the latest rescue,** whatever else has happened since. The bowl's boxes hold what they did just before it began, and orders, formulas and other bowls' boxes stay as they are. If its beginning isn't on record, it's the one that the rule below gives. A bowl that's over always has one. If you've already typed its weights back as they were, undoing it changes no box.
- **A new day wipes the boxes and the marks, and changes only the jar besides.**† The jar gets what's kept back, or as much of it as the levains have left, and at least 1 g. It gets none of what you were to pot up. If you keep nothing back, it stays as it was.
- **Clearing a bowl restores every weight.** If you write in an empty bowl's boxes and then clear the bowl, the whole bake is as it was.

The proofs stop here.

- They cover calculations that finish. It isn't proved that none panics.
- Several need a book whose formulas have their own ids, and draw only on the stage before, and whose marks are each of a different bowl in it. It's proved that an opened copy is like that, and that no edit spoils it.
- They end at the figures. They don't say where the page draws each one, or which edit a button makes.
- A figure can equal its arithmetic when that's the wrong arithmetic. Only those named above are tied to a rule.

These are checked each time that the sheet is worked out, and it panics if one fails.

- The book is like that, and its ingredients' ids are all different too. If anything is marked, each bread and levain has a flour.
- No figure is entered twice, used before it's worked out, or divided by zero.

These are only tested.

- That none of those checks fails, on generated bakeries and overpours.
- Which bowls get marked with the one that you chose, and that a mark is only refused for the reasons above.
- That a made bowl's hydration never changes, and that its formula can't be removed.
- Who gets the odd gram of a made tub and so just which boxes are over their shares, the numbers of the loads on the finished sheet, and how many loaves are over the order. A plain model checks all but the last, on generated days.
- That a card prints the verdict that the rules reach on whether a tub will stretch, and that they're given every bowl and told whether the tub is overdrawn.
- That top-ups are served in the order that the page has the bowls in. A plain model checks that too.
- That a sale moves no planned weight of a levain or a dough until the feed is made. That's tested on generated days.
- That hydration, spare dough, the day's totals and the stores have the right arithmetic. They're compared with separate sums, on generated days.
- That a heavier weight of anything from the stores never lowers what another bowl is told to add. The proofs give the order on each sheet, and don't compare one sheet with the next.
- That the hydration on a formula's card is the nearest tenth, and rests on nothing but percentages.
- That following a working ends at something that you typed. A zero may end at a sum of nothing instead.
- Which overpour is named when two are equally far over. It's the one that was written first.
- The list of what would change, and that pencil keeps clear of what another tab adds.
- Which names "Add an ingredient…" refuses.
- That each box of the book sets its own number, and the reading of what's typed.
- All that the page draws and does, including which weights "I've added these" records, and Undo and its keys, saving, reloading and editing formulas.
- Printing, by test/print.mjs, which reads the PDFs that Chromium saves. A canceled print is only imitated there.

Nothing has been printed on real paper. That a save outlasts a killed browser has only been tried by hand.

## What the brief left open

- Percentages are of the flour that's poured. True hydration adds the flour and water inside starter, levains and soakers. An ingredient counts wholly as flour, as water or as neither.
- A loaf is never split between loads, and what's still to mix of an order is spread evenly over its loads.
- Each tub is made with a margin, which is what rescues draw on. A rescued tub has its surplus to give too. If there isn't enough, the bowl gets what there is, and the sheet says how short it goes.
- Each overpour queues by itself, at every levain and soaker, the feed and the jar. Whatever more it makes its bowl need goes to the back, and what the bowl already needed keeps its place. A bowl that comes to need less gives up its latest places first, and queues afresh if it needs that again. The working shows each turn, and quotes any weight behind it that you've since written over.
- What you write in a levain's own box fills the bowl's earliest places. If you lower or empty that box, the bowl has those places still.
- After a change of order or formula, the queue is what it would be if you had made the change before writing any weight.
- After an undo, the queue is what it would be if that rescue had never been written. So a place that was given up during the rescue comes back.
- An empty Actual box is taken to be weighed as planned. One that's under the plan is topped up, and the stores don't make up for a top-up that goes short.
- An overpour is any new weight above the one under Weigh, even in a bowl that has been rescued. From a made tub, it has to be above the bowl's full need.
- Once a corrected weight or a larger order leaves nothing over, the bowl's next overpour begins a new rescue. If it was emptying a box that left nothing over, the bowl has no earlier rescues to undo either.
- A bowl can be over with no rescue on record, after a change of order or formula, after a weight in another bowl that shares a made tub, or on a sheet that was saved before rescues were recorded. Its rescue is then taken to have begun with the last new weight that's over today's plan and was written while the bowl had nothing over today's plan, or nothing to add.
- If more starter or levain is poured than an unmade tub can spare, the sheet can't put it back. It leaves the other planned weights as they are, since they may be in their bowls already. It warns each bowl that shares the tub that the last one weighed goes short, and says to set the kept starter aside first.
- A finished rescue stays finished, even if a larger tub or a new formula gives its bowl more to add.
- An earlier version let a slip join a rescue whose additions were typed by hand. If it saved them like that, they're still undone together.
- A formula's card shows its hydration from the percentages alone, to the nearest tenth, and a half goes up. Its flour and water are percentages too, to four places. Where rounding those would tip the tenth, the working has a line that makes up for it. A bowl on the sheet shows what it really holds.
- If the jar is low, the feed takes more flour and water, and never makes less.
- Actual weights stay when an order changes. Those of a load, an ingredient or a formula that leaves the sheet are pointed out, and not counted.
- An order is at most 999 loaves, and a loaf at most 5 kg. Each box tells you its limits if you pass them.

## The code

In site/src, `rules/` has the book with its marks, the plan, the sharing of made tubs, the top-ups, the rescues and whether a tub will stretch, with their claims. `working/` enters each figure in a ledger with its arithmetic. Neither has any vars or views. The main claims are on `work_out`, `Day.apply`, `overpour_and_undo`, `verdict_on`, `Sheet.new` and `Ledger`. Their terms are defined in promises, edit_promises, entered and sums, where nothing runs. `state/` holds what's saved, penciled and open, and `views/` draws it. Tests are beside what they test, apart from the one in test/, which needs the built site.

It uses Stet's look, data_table (orders and stores), undo, tabs, dialog, toasts, combobox, shortcuts, the file button of uploads, and icons. These parts were left:

- **data_table, for a bowl and for the changes.** A bowl needs a totals row and a second line under a levain. For the changes it was tried, but it put the groups in order of name, and was too wide for the slip.
- **tree_view, for the working.** That can be twenty sums deep, which leaves no room to indent, and a sum's answer has to come under its lines.
- **panes.** The sheet scrolls and prints as one long page, while panes fill their parent.
- **dialog's Sheet, for the working on a phone.** It's modal, and the figures behind have to stay touchable.
