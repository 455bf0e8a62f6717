# Cook Another Batch

A small game about a stadium kitchen. Most of its food sells in the fifteen minutes of halftime, and everything takes time to cook and keeps only briefly.

Whenever the oven or a fryer is free, the clock stops and a ticket proposes a batch. Answer **Full**, **Half** or **Wait** (the keys are F, H and W, and A takes the advice). The adviser goes by sales and the timetable. You also hear the score and the news from around the ground, so you can beat it. A shift is about forty calls.

At closing, a report compares your profit with the adviser's and with perfect hindsight. It shows which calls caused waste or shortages, and lets you retake any of them. A match's number always gives the same crowd, and your shift is saved in the browser.

The page has no server. It's written in Stet, whose pages are experimental, and it has only been tried in Chromium. These need Node 22.15 or later:

    stet run --watch    # serves it at http://127.0.0.1:8080
    stet test           # runs the tests, a few of them in Chromium
    stet prove          # proves the claims
    stet release        # writes the site to site/dist

## The rules that it keeps

These are proved for any orders and any answers. A proof covers calls that return, so that the page never panics is only tested.

- **Food is never sold before it's ready, or after its holding time.**
- **The oldest goes first.** A tray is only sold from once each older one is empty or has expired.
- **Every portion is cooking, held, sold or discarded.** Those four counts add up to what was cooked, the till agrees with the trays, and nothing is cooking or held at closing.
- **Advice can't see the future.** Two matches with the same orders and answers so far, and the same added time if that has been shown, get the same advice.
- Nobody is turned away while their dish is on the shelf.
- An appliance cooks one tray at a time, and an answer cooks just the batch that it names.
- No call is blamed for turning away more people than it left portions uncooked, and a dish's calls aren't blamed for more people than were turned away.

These are only tested:

- Advice ignores the people who were turned away, and following it makes at least two thirds of the best possible profit on ten matches.
- Which of the four counts a portion is in, against a model that tracks each portion.
- The hindsight plan, against a search of every plan for halftime. The calls' losses add up to the gap between your profit and the best.
- Which call each shortage and each binned portion is put down to.
- The order of the queue, the money, all that the page draws and says, saving, and the controls.

## What was decided where the brief is silent

- Each dish has its own appliance. People who find its shelf empty leave, and don't queue or switch dishes.
- Besides sales, the adviser knows its own trays, the timetable and how a usual crowd buys. It leaves out minutes in which the shelf was empty, since those understate demand. It tries each answer against quieter and busier crowds and earlier and later whistles, and picks the best on average.
- A ticket's "Sales so far" is the number of its dish that have sold. Its "Forecast" is the adviser's guess at the crowd, which the chart draws too. That counts 20 portions at the usual pace besides the real ones, so that a few customers can't swing it: 4 sold where 2.1 are usual gives 24 to 22.1, or 9% above usual.
- A wait lasts 3 minutes near a rush and up to 15 in a lull.
- The kitchen closes at 16:20, during the second half. It offers no batch that couldn't be sold by then, and bins what's left.
- A shortage is put down to the latest half or wait whose missing portions would have been on sale. A wait also answers for the whole delay that it caused, and only for that if another batch went in before its own would have come out. If a full tray wouldn't have been enough, no call is blamed.
- Undo and retaking are free, though you'll have seen what comes next.

## The code

site/src/rules/ has the rules, with no vars or views. Begin at station.stet, and then read kitchen.stet and advice.stet. site/src/shift.stet has the page's state, and site/src/views/ draws it.

The page uses Stet's look, data table, dialogs, shortcuts, tooltips and icons. The charts and pictures are its own SVG, since Stet has no part for those. The news is a log and not toasts, because a tip has to stay readable for many calls. The report has no tabs, so that its charts and its table can be read together.
