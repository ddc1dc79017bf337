# Tomorrow's Bake, Worked Backward

A production sheet for a sourdough bakery. It works from tomorrow's orders back through baking loss, bowl scrapings, mixer loads, soakers and shared levains to tonight's starter feed. It runs in the browser, with no server, and saves there.

It's written in Stet, whose pages are experimental. It has only been tried in Chromium.

    stet run --watch    # serves the page, and needs Node 22.15 or later
    stet test           # some of the tests need Chromium
    stet prove
    stet release        # writes the site to site/dist

## Using it

- **Write in the blue boxes.** Orders and settings are on the sheet, and the breads, soakers, levains and starter are under Formulas. A weight can be typed as `9195`, `9,195` or `9.195 kg`.
- **Touch any dotted figure,** and its arithmetic unfolds beside the sheet. Each line opens in turn, down to something that you typed. The deepest three sums stay open, and those above fold to a line each.
- **Press +10, or "What if…",** to try changes in pencil. Every figure that would change is listed. Ink it in, or rub it out.
- **After an overpour, write the weight under Actual.** The sheet says what to add, how much dough is spare and whether the levain will stretch. This works for a soaker, a levain or the feed too. "I've added these" records the additions, so that a second slip starts from what's really in the bowl.
- **"Undo this rescue"** takes back that bowl's latest rescue, even after a reload, and leaves each of its boxes as it was just before. Press it again for the one before. A rescue begins with the first overpour written in a bowl, or the first since "I've added these" was last pressed there. It takes in all that's written, added or emptied there until another begins. With nothing over, the button is "Clear these boxes", and empties them all.
- **"Start a new day"** wipes the actual weights, and puts the kept starter in the jar. Under Formulas you can download a copy of your book.

## The rules that it keeps

These are proved, for every calculation that finishes. It isn't proved that none panics.

- **Ingredients add up.** Every bowl's planned weights come to its total exactly. When a total is shared out by a formula, each weight is less than a gram from its exact share.
- **The order is met.** A loaf gets the least dough that bakes to its weight. A bread's loads, less their scrapings, are exactly the dough for its order. No planned load is more than the mixer holds, unless a single loaf is. Each levain and soaker is planned to cover its doughs.
- **The sheet never spends the starter that's kept back.** It's all there after every levain and every rescue, unless you write that too much starter was itself poured. Then it's short by no more than that overpour, and while it's short no rescue gets any starter.
- **A rescue never removes anything.** No bowl is to end with less of an ingredient than was planned, or than you wrote.
- **A rescue asks for the formula.** Each ingredient is brought into proportion with the worst overpour, rounded down to a gram, and never below its planned weight. Given what's spare of a tub, rescues get no more than that, and all of it if they need it.
- **Undoing a rescue takes back just that rescue.** Where its beginning is on record, undoing drops all that was written in that bowl from then on, and keeps all that came before, earlier rescues included. Orders, formulas and other bowls' actual weights always stay as they are.
- **Clearing a bowl restores every weight.** If you write in an empty bowl's boxes and then clear the bowl, the whole bake is as it was.

These are only tested.

- Each figure equals the arithmetic that's shown for it, and no working goes round in a circle. That's checked on generated bakeries and overpours.
- That the proved steps are joined up rightly. The rules on shares, the order and the rescue's formula are proved of each step by itself, and not of the finished sheet.
- Which overpours begin a rescue, and finding where one began when that isn't on record. The first is compared with a plain model on generated days.
- Finding the weight that was last written in a box.
- How much of a levain, a soaker or the jar is spare, and which rescue gets it first.
- Hydration, spare dough, the stores' totals and the list of what would change.
- All that the page draws and does, including that undoing a rescue restores every figure on it, and Undo, saving and editing formulas.

The print styles have been looked at on a screen, but not on paper.

## What the brief left open

- Percentages are of the flour that's poured. True hydration adds the flour and water inside starter, levains and soakers. An ingredient counts wholly as flour, as water or as neither.
- A loaf is never split between loads, and an order is spread evenly over its loads.
- Each tub is made with a margin, which is what rescues draw on, in the order that their overpours were written. A bowl's turn is that of the first overpour of its latest rescue, so a second rescue goes to the back of the queue. An overpour stops counting once its box is emptied, or while that isn't over the plan. A rescued tub has its surplus to give too. If there isn't enough, the bowl gets what there is, and the sheet says how short it goes.
- An empty Actual box is taken to be weighed as planned. One that's under the plan is topped up.
- An overpour is any new weight above the one under Weigh, even in a bowl that has been rescued.
- Writing the right weight over an overpour doesn't end its rescue. Emptying a box does, if that leaves nothing over: the bowl then has no rescues to undo, and its next overpour begins afresh.
- A bowl can be over with no rescue on record, after a change of order or formula, or on a sheet that was saved before rescues were recorded. Its rescue is then taken to have begun with the last weight that's over today's plan and was written while the bowl had nothing over, or nothing to add.
- If more starter or levain is poured than its tub can spare, the sheet can't put it back. It leaves the other planned weights as they are, since they may be in their bowls already. It warns each bowl that shares the tub that the last one weighed goes short, and says to set the kept starter aside first.
- If the jar is low, the feed takes more flour and water, and never makes less.
- Actual weights stay when an order changes. Those of a load that leaves the sheet are pointed out, and not counted.
- An order is at most 999 loaves, and a loaf at most 5 kg. Each box tells you its limits if you pass them.

## The code

In site/src, `rules/` has the book, the plan and the rescues, with their claims. `working/` enters each figure in a ledger with its arithmetic. Neither has any vars or views. `state/` holds what's saved, penciled and open, and `views/` draws it. Tests are beside what they test.

It uses Stet's look, data_table (orders and stores), undo, tabs, dialog, toasts, combobox, shortcuts, the file button of uploads, and icons. These parts were left:

- **data_table, for a bowl and for the changes.** A bowl needs a totals row and a second line under a levain. For the changes it was tried, but it put the groups in order of name, and was too wide for the slip.
- **tree_view, for the working.** That can be twenty sums deep, which leaves no room to indent, and a sum's answer has to come under its lines.
- **panes.** The sheet scrolls and prints as one long page, while panes fill their parent.
- **dialog's Sheet, for the working on a phone.** It's modal, and the figures behind have to stay touchable.
