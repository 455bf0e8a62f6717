# Cook Another Batch

This is a small game about a stadium kitchen, played in a web page. Most of the food sells in the fifteen minutes of halftime, and everything takes time to cook and keeps only briefly. If you cook too soon it's binned, and if you cook too late the crowd walks away.

It's for a new cook who wants to practise that choice before a real match, and for a manager who wants to set up their own kitchen's figures and send the staff a link. The matches are made up.

## Start it

You need Stet, and Node 22.15 or later. Run this in the project's folder, and open http://127.0.0.1:8080.

    stet run --watch

The page has no server of its own. Stet's pages are experimental, and this one has only been tried in Chromium.

## Work a shift

Whenever the oven or a fryer is free, the clock stops and a ticket proposes a batch. That is a *call*, and a shift in the standard kitchen has about forty. You answer Full, Half or Wait, with a click or with the keys F, H and W. The key A takes the advice on the ticket. You hear the score and the news from around the ground, which the adviser doesn't, so you can beat it.

This example needs a browser that hasn't played before, or a private window.

1. The page opens at match 1, and the first ticket says "Oven is free. Cook pies?" The pies would be on sale 14:34–15:00, and the advice is "Cook half a tray." Press H, and 30 pies go into the oven.
2. The second ticket asks about wings. The advice is "Wait. Even half a tray would bin about 14." Press W.
3. Press A at each ticket from then on. Between calls the clock runs, and you can watch the trays cook, sell and expire.
4. After call 43 the kitchen closes, and the report says "You drew with the adviser." You made £1,687, where perfect hindsight makes £1,832. You binned 56 portions and turned away 102 people.
5. Your costliest call was "Full on wings −£73", which put 35 in the bin. Click "Retake from call 38", press W, and take the advice to the end. Now the report says "You beat the adviser by £73."

## The rules

The lists marked **Proved** hold for any orders and any answers, in every allowed kitchen. Every other rule is only tested.

### Food and customers

Each dish has its own appliance. People who find its shelf empty leave, and don't queue or switch dishes. The kitchen closes at 16:20, during the second half. It offers no batch that couldn't be sold by then, and bins what's left. Money is exact to the penny, and a match's number always gives the same crowd.

A shelf shows two trays, or with more, the one that's selling and a sum of the rest. A chart grows a lane for each tray that overlaps, and its scale follows the dish's usual orders.

**Proved**

- Food is never sold before it's ready, or after its holding time.
- The oldest goes first, so a tray is only sold from once each older one is empty or has expired.
- Every portion is cooking, held, sold or discarded, according to its age. Those counts add up to what was cooked, the till agrees with the trays, and nothing is cooking or held at closing.
- Each minute, a dish sells what was ordered or all that's on its shelf, whichever is less.
- An appliance cooks one tray at a time, and asks again as it comes out, unless it's too late for another.
- The calls get your answers in order, and an answer cooks just the batch that it names.
- A dish's closing profit is its takings less the cost of all that was cooked.

### How long a wait lasts

A wait lasts 3 minutes if a batch would be on sale in a rush, and otherwise up to 15. So it can be long during a rush that would be over before the batch was ready. It takes the halftime rush to run from its usual start at 15:48 to its latest end at 16:05.

**Proved**

- It lasts those 3 minutes whenever a batch would come out during halftime, whatever the added time.
- Before kickoff, a wait is no longer than the dish's cooking time.

### The advice

Besides sales, the adviser knows its own trays, the timetable and how this kitchen's usual crowd buys. It leaves out minutes in which the shelf was empty, since those understate demand. It tries each answer against quieter and busier crowds and earlier and later whistles, and picks the best on average. It rounds profits to whole pounds, and a tie goes to cooking less, so where only pence are at stake it says to wait, because "No tray is likely to make as much as £1".

A ticket's "Sales so far" is the number of its dish that have sold. Its "Forecast" is the adviser's guess at the crowd, which the chart draws too. That adds 20 portions at the usual pace, so that a few customers can't swing it: 4 sold where 2.1 are usual gives 24 to 22.1, or 9% above usual.

**Proved**

- Advice uses only the sales that have already happened. Take two matches with the same kitchen, answers and sales or orders so far, and the same added time if it's been announced. They get the same ticket, advice, "Next calls" and forecast, whoever was turned away and whatever is still to come.
- No answer on a ticket has a better expected profit than the advised one.
- If nobody orders before the gates open, the planner puts a tray that would be binned by then behind Wait by just what it cost.

### Next calls

A tray has to be laid out before it can go in. So each entry under "Next calls" gives the adviser's answer for that call, such as "Half (22)" under "Wings 14:27". It's only a notice, and answers nothing.

A later call is planned for its own minute, supposing that the trays go on selling until then. Its entry is worked out again each minute, so it can change before its ticket comes. A shift shows the same entries at the same call, whether it got there by playing, Undo, a reload or another tab.

**Proved**

- An entry that says "now" has the advice that its call then gets, whatever you answer to the calls ahead of it.
- An entry's number is that tray's portions in the shift's kitchen.

### The report

The report compares your profit with the adviser's and with perfect hindsight. It shows which calls caused waste or shortages, and lets you retake any of them. Their losses add up to the gap between your profit and hindsight's. A call's "Turned away" counts only its own dish, and cost and waste play no part. So even a full tray can be blamed, if it tied up the appliance at the wrong time. The totals give the fewest that any answers could turn away, unless that's 0.

**Proved**

- A call's "Turned away" is how far its answer raised the fewest people that the shift could still turn away, knowing every order. It's never negative.
- Those figures and "the fewest possible" add up to exactly the people turned away.
- No way of answering turns away fewer than the fewest possible, and some way turns away just that many. That also holds from any call on.

### Undo and the kept shift

Undo and retaking are free, though you'll have seen what comes next. A retake, a new match, new figures or a link drops your shift, and only the latest dropped shift is kept. Undo first takes back any answers given since, and then brings that shift back, at its next call or its report. The forms say so whenever the shift has an answer. A new match stays in the current kitchen.

**Proved**

- Straight after an answer, Undo takes back just that one. It never loses any of the current shift's answers but the last.
- Straight after a drop, one Undo brings back all the dropped answers, with their match and their kitchen. No shift is kept after that.
- Dropping a shift with no answers leaves the kept one alone. So does dropping a retake with no new answer, and Undo then brings back the whole shift that it was retaken from. An answer that's been undone doesn't count as new.
- A shift stays in the kitchen that it began in. Answering and retaking keep its figures, and Undo gives either an earlier point in this shift or the whole of the kept one.

### Your own kitchen

"Kitchen" opens a form with these figures for each dish:

| Figure | Allowed | Standard pies, wings and chips |
|-|-|-|
| Cooking time | 3 to 30 whole minutes | 14, 9, 6 |
| Holding time | 5 to 60 whole minutes | 26, 16, 10 |
| Full tray | an even number from 10 to 120 | 60, 44, 60 |
| Cost | £0.10 to £20.00 | £3, £3, £2 |
| Price | above the cost, up to £20.00 | £6, £7, £5 |
| Usual orders in a match | a whole number from 50 to 600 | 210, 160, 230 |

A wrong entry says what's allowed, and nothing is rounded to fit. Money may have a pound sign, and a comma for its point. A price that isn't above the cost is marked at the price. A click outside leaves the form open with what was typed, and Escape and "Cancel" close it without saving.

"Standard kitchen" fills in the standard figures. "My kitchen" fills in the last ones saved from the form that weren't standard, and is disabled until there are some. Reloads, Undo and links leave those alone. The header and the report say "Own kitchen" when it isn't the standard one.

**Proved**

- The form refuses a dish's figures if it finds one of them wrong, and never otherwise.
- Different figures start this match again with no answers, and the same figures leave the shift alone.
- At every minute, a dish's orders so far are the standard kitchen's, in proportion to its usual orders and rounded down. No other figure changes them. The added time, the goals and the tip are the same in every kitchen.

### Links

"Copy link", in "New match" and in the report, copies an address with that match and the kitchen, but no answers. If the browser won't copy it, the page shows it. It looks like `?match=7&pies=14,26,60,210,1.15,4.50&wings=…&chips=…`, with each dish's cooking time, holding time, full tray, usual orders, cost and price.

Opening it starts that match in that kitchen, or carries on if the shift already has both. The page takes it out of the address, so a reload never applies it again. A link with figures that are missing or not allowed changes nothing, and the page says so.

### Saving and tabs

The browser saves the shift, its kitchen and the kept shift. They survive a reload, and tabs share them. If a tab has missed another's save, its next change to the shift only brings it up to date. The Kitchen form then stays open with what was typed, and says so.

A save in the old format opens as the same match in the same kitchen, with no answers and no kept shift, since its answers would land on other calls. If either had any, the page says why, once. "My kitchen" and links aren't affected.

## Limits

- The advice isn't always good. In match 4346 it makes just over half of the best possible profit. It can also lose money, on a margin of a few pence or on an ordinary one. In match 1841, with `wings=30,22,96,155,3.33,5.39`, it loses £55.57 on the wings.
- After kickoff a wait can outlast a tray, which spares you idle calls in the first half. So the advice or hindsight can favour a tray that doesn't pay, for the sake of an earlier call.
- Even before kickoff they can favour one whose next call is later than Wait's and better timed, but never one that's binned by the time the gates open. The report never blames a cook for leaving that one out.
- A link that has lost its last digit or two can still open, with the wrong price for chips.
- A tab that still has an old version of the page can't read a newer save, and playing there replaces it, so reload it first.

## What is proved, and what is only tested

What's proved is just the lists marked **Proved** above. The proofs cover the code in site/src/rules/, and not the page around it. The compiler stops the views from making a match from its number and so reading ahead (see package.stet). But these jobs, which the proved rules depend on, are only tested:

- The page gives the rules the right shift, shows and saves what they work out, and doesn't crash. It keeps the match from the views until closing.
- Each dish's orders are picked out from the minute's, and the three profits are added up.
- The forecast and the expected profits are right.
- The queue has the right calls in the right order, and a ticket has its call's advice.
- The report's replay of your answers gives the shift that you saw.
- The Kitchen form finds the right figures wrong, and reads the rest as typed.

The tests also check these:

- In the standard kitchen, ten matches keep their recorded advice, profits and verdicts, and on ten the advice makes at least two thirds of the best profit.
- The news and the score don't depend on what's to come, and the chart doesn't show the added time before it's announced.
- A ticket's reason is borne out by the adviser's figures, and each binned portion is put down to the right call.
- "Turned away" agrees with a slow search of every answer, which outside the standard kitchen only covers shelves of up to three trays. Hindsight agrees with a search of every plan for halftime, or in generated kitchens for the last few calls.
- One Undo puts back whatever any control or key did, and none saves over a shift that its tab hasn't shown. Longer runs agree with a plain model.
- The calls stay where they are until the save's version is raised.
- On a desktop and on a phone, the next calls, rush labels, trays, shelves, charts and appliances are whole and don't overlap.

Speed is only measured by hand. In Chromium on a desktop, the slowest kitchen found takes about 1.2 s to load its report in the busiest match, and under 60 ms for a ticket or a minute of the clock.

## The code

`stet test` runs the tests, `stet prove` proves the claims, and `stet release` writes the site to site/dist.

The rules are in site/src/rules/, which has no vars or views. Begin at station.stet, and then read kitchen.stet and advice.stet.

- timetable.stet has the afternoon's times, and calls.stet has a wait's length.
- menu.stet has a dish's `Figures` and a kitchen's `Menu`, which entries.stet and link_format.stet read from text.
- usual.stet, matchday.stet and news.stet make up a match.
- tray.stet and station.stet cook and sell the food, and kitchen.stet has the queue of calls.
- forecast.stet, planner.stet and advice.stet choose the advice, which ticket.stet and notice.stet pass on.
- review.stet and blame.stet judge each call, and wording.stet has the sentences.
- progress.stet has the shift and Undo, and save_format.stet has how it's saved.
- past.stet proves that a kitchen sees only its past sales, and line.stet that the planner counts people as a real station serves them.

In site/src/, app.stet is the page, shift.stet has its state, commands.stet has its keys, sharing.stet copies and opens links, and views/ draws it. A file's tests are beside it. Undo, tabs, storage and old saves have a test file each, and helpers.tests has what they share.

The page uses Stet's look, data table, dialogs, shortcuts, tooltips, toasts and icons. The charts and pictures are its own SVG, since Stet has no part for those. The news is a log and not toasts, because a tip has to stay readable for many calls. The report has no tabs, so that its charts and its table can be read together.
