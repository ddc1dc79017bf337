# Reviews

Bugs 1 to 4 are fixed, and "Starter" can no longer be added from the stores. The owner has left the other questions as the program has them.

## 2027-01-08, of b012325

Two bugs, both seen in Chromium. Each case starts from the sample bakery, and weights are in grams.

### 1. After an overpour, the last levain is told to top up with the shop's starter, or the kept starter

**Input.** Sell 600. Write 400 for the Rye sour's starter. The sheet says to set aside what's kept back and what's to sell, and to let the last levain go short. Do that, and write 1,035 for the White levain's starter. That's all there is: 2,325 − 40 − 250 − 600 − 400.

**Right answer.** The White levain goes 103 short, has no starter to add, and can be marked as made. The ticket says that the sheet never gives a levain or a rescue the starter that it has her pot up. README.md says that the last levain goes short before the shop does.

**What it did.** Under its own warning, the card says "+103 g to 1,138 g" and "Top up what's in red", while the jar still says to pot up 600. "Mark as made" is refused with "There's still something to add to White levain". Pressing "I've added these" cuts the shop to 497. Finishing and marking the Rye sour first gets round it, but nothing says so.

- A rescue does it too. Also write 6,000 for the White levain's water, and its additions include that 103.
- With nothing to sell, the same two weights ask for 103 of the starter that's kept back, which SPEC.md says is never spent. After "I've added these", a new day finds 147 for the jar, and not 250.
- A dough's levain does it too. Write 4,500 for the Baguette's White levain and 1,200 for the Honey oat's. The Honey oat is told to add 328 from a tub that's 490 overdrawn, and can't be marked.

### 2. A late sale gives the same starter to the shop and to a levain, though nobody poured too much

**Input.** Mark the feed as made. Write 1,138 for the White levain's starter, just as planned. Then sell 600.

**Right answer.** The feed has 297 left: 1,725 − 40 − 250 − 1,138. The shop comes first, so it gets all 297 and the Rye sour gets none. That's what the sheet says if the White levain is marked instead of written in. The ticket lets her change the sale at any time, and its rule that no levain gets what's potted up must hold. README.md mentions that a written weight can become an overpour, but the ticket only provides for starter that someone did overpour.

**What it did.** It says to pot up 297, and also to weigh 153 into the Rye sour, which is part of that 297. It blames an overpour: "Starter went 456 g over", and the White levain is "Planned 456 g short of Starter" though it holds all that it needs. Marking the Rye sour as the sheet has it cuts the shop to 144.

A late order of bread spends the kept starter in the same way. Mark the feed, write that 1,138, and order 32 of Caraway rye. The Rye sour is told to weigh 443 when there's 297 to give. Mark it, and a new day finds 104 for the jar, and not 250.

### For the owner to decide

These look deliberate, but could hurt.

- **Should the summary's jar warn of an overpour?** Sell 600, and write 1,400 for the White levain's starter. The jar says to keep 250 and pot up 600, with no warning, since it takes the Rye sour's empty box to hold nothing yet. Elsewhere an empty box counts as weighed as planned. If the Rye sour was, there's 630 in the tub, and potting up leaves 30 to keep. Only writing its 255, or marking it, brings the pot down to 380.
- **Should a real overpour lower the other levain's weight?** Sell 600, and write 1,600 for the White levain's starter. The sheet says to pot up 435, which is all that's left, and still lists 255 for the Rye sour, with a warning. Marking the Rye sour records that 255, and cuts the shop to 180. README.md makes this an exception to the ticket's rule.
- **Should the jar say when what's kept back isn't there?** Mark the feed as made, and keep back 2,000. The jar says "keep 2,000 g of it back", of a feed of 1,725. Only the feed's own section warns.

### What else was tried

None of this found a fault.

- Odd weights in the sale's box, odd names, and pressing a button with an entry still in its box.
- Pencil in one tab while another marks a bowl, undoing a new day, and full storage, which is warned of.
- A copy that's cut short, opening a copy twice, and replacing the book and getting it back.
- 19,200 generated edits that mixed sales, marks, rescues and formulas, and 300 random steps on the page. Nothing panicked. After each edit the day read back as saved, each figure matched its working, and no made bowl's hydration moved. Unless starter was written over its plan, none was given out twice.
- 999 of every bread, a 2 kg mixer and 20,000 to sell, in the built site. That's 3,697 loads. An edit took about 0.7 s, and up to 1.9 s in pencil.
- The summary and the feed in their print styles, on a screen.

## 2027-01-08, a second look, of 48adf42

This one looked at real printing, the keyboard, touch, the browser's own life cycle and the editing of formulas. It found two more bugs, both seen in the built site in Chromium. The two above are still open. Each case starts from the sample bakery, and weights are in grams.

### 3. The Print button leaves loads off the paper, and then takes the +10 buttons off the screen

**Input.** Order 400 of Country loaf, which is 14 loads. Press the page's Print button, and save it as a PDF.

**Right answer.** The paper has all 14 loads, as it does when the browser starts the printing, and as the test "the printed sheet has every load" expects. Afterward the screen is as it was.

**What it did.** The paper stops at load 12. Loads 13 and 14, which are 56 loaves, have no weights on it. In their place it says "Show more of the 14 loads of Country loaf".

Once the printing is over, the orders on the screen have lost their "What if" column, with all five +10 buttons. That happens on the untouched sample too, and lasts through edits, until a reload or another print. A second press of Print has every load and brings the buttons back, and a third goes wrong again.

To see it, run Chromium with `--ozone-platform=headless --kiosk-printing`, and "Save as PDF" as its printer. Neither `tab.set_printing` nor DevTools' `Page.printToPDF` shows it.

### 4. Ctrl+Z just after an entry can turn 600 into 6,000, or do nothing

**Input.** Click in "Starter to sell", and backspace over its 0. Type `600 g`, and press Enter. The feed makes 2,325. Press Ctrl+Z, and then Tab.

**Right answer.** There's 0 to sell, and the feed makes 1,725. The ticket says that Undo covers the sale, and Ctrl+Z is the page's key for Undo. That's what happens if she typed `600`.

**What it did.** The box reads 6000, which she never typed, and Tab takes that with no warning. The feed makes 7,725, the jar says to pot up 6,000, and it's still so after a reload. `0.6 kg` does the same.

In other cases where the page rewrites what was typed, the key does nothing. Type `9900` for the Baguette's actual water, and press Enter, Ctrl+Z and Tab. The 9,900 stays.

### For the owner to decide

- **Should a dough be able to list "Starter" as something from the stores?** Type Starter in the Baguette's "Add an ingredient…" box, and press Enter. It goes in as a flour, at 10%. The Baguette then weighs 1,387 of Starter, and the stores list it, but the feed makes none for it, and has just 42 spare. Nothing says that this isn't her own starter, so she could spend what's kept back. "White levain" in the Rye sour is taken in the same way, and no more White levain is made.
- **Should levain that's written in a load still count when that load leaves the sheet?** Mark the White levain as made, and write the planned 2,449 of it in Country loaf, load 2. Order 24 of Country loaf and 130 of Baguette. The tub says that it has 521 spare, when it's 1,928 short. README.md allows this, and the top of the sheet says that load 2's weights aren't counted, but the tub and its doughs have no warning.

### What else was tried

- 2,400 random edits, rescues and marks in the built site, with percentages of 0.01 and 2,000 and weights up to 999,999. After each, the bowls' totals, the additions from the stores, the stores' totals, the summary's jar and the feed's list matched separate sums of what the page showed. Nothing panicked, and each of the 30 days came back after a reload.
- Killing the browser 0.3 to 3 s after an edit, a frozen tab, and Back to a page that another tab had changed. Nothing was lost. A save that's cut short is warned of.
- Touch, at a phone's and a tablet's width, with an entry still in its box, and a double press on "I've added these". The only snag was a warning that covered "Rub it out" while it showed.
- A4 PDFs with a rescue, in pencil and in dark mode. An ingredient named by one word of 38 letters pushes the Add column off its card, though one of 17 doesn't.
