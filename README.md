# Cook Another Batch

A small game about a stadium kitchen. Most of its food sells in the fifteen minutes of halftime, and everything takes time to cook and keeps only briefly.

Whenever the oven or a fryer is free, the clock stops and a ticket proposes a batch. Answer **Full**, **Half** or **Wait** (the keys are F, H and W, and A takes the advice). The adviser goes by sales and the timetable. You also hear the score and the news from around the ground, so you can beat it. A shift is about forty calls in the standard kitchen.

At closing, a report compares your profit with the adviser's and with perfect hindsight. It shows which calls caused waste or shortages, and lets you retake any of them. A match's number always gives the same crowd, and your shift is saved in the browser.

The page has no server. It's written in Stet, whose pages are experimental, and it has only been tried in Chromium. These need Node 22.15 or later:

    stet run --watch    # serves it at http://127.0.0.1:8080
    stet test           # runs the tests, a few of them in Chromium
    stet prove          # proves the claims
    stet release        # writes the site to site/dist

## Next calls

A tray has to be laid out before it can go in. So each entry under **Next calls** has the adviser's answer for that call, such as "Half (22)" under "Wings 14:27". The number is that tray's portions in the shift's kitchen. An entry is only a notice, and answers nothing.

An entry that says "now" gives the same answer as the ticket that then asks about its dish. One for a later call is the adviser's answer as things stand. Like all advice, it uses only the sales that have already happened, so it's worked out again each minute and can change before its ticket comes. A shift shows the same entries at the same call, whether it got there by playing, Undo, a reload or another tab.

## Your own kitchen

**Kitchen** opens a form with the shift's figures. Each dish has these:

| Figure | Allowed | Standard pies, wings and chips |
|-|-|-|
| Cooking time | 3 to 30 whole minutes | 14, 9, 6 |
| Holding time | 5 to 60 whole minutes | 26, 16, 10 |
| Full tray | an even number from 10 to 120 | 60, 44, 60 |
| Cost | £0.10 to £20.00 | £3, £3, £2 |
| Price | above the cost, up to £20.00 | £6, £7, £5 |
| Usual orders in a match | a whole number from 50 to 600 | 210, 160, 230 |

A wrong entry says what's allowed and stops the save, and nothing is rounded to fit. A click outside the form leaves it open with what was typed, and Escape and **Cancel** close it without saving. **Standard kitchen** fills in the standard figures. **My kitchen** fills in the last ones saved from the form that weren't standard, and reloads, Undo and links leave those alone.

Saving different figures starts this match again with them, and keeps the dropped shift for Undo, which brings it back in its own kitchen. Saving the same figures leaves the shift alone. Retakes and new matches stay in the current kitchen, and tabs share it. The header and the report say "Own kitchen" when it isn't the standard one.

At every minute, a dish's orders so far are the standard kitchen's, times its usual orders, divided by the standard's, rounded down. The adviser expects a crowd of that size. Money is exact to the penny, but a ticket's expected profits are rounded to whole pounds.

**Copy link**, in "New match" and in the report, copies an address with that match's number and the kitchen, but no answers. Opening it starts that match in that kitchen and keeps the dropped shift, or just carries on if the shift already has both. A reload never applies it again. A link with figures that are missing or not allowed changes nothing, and the page says so. But a link that has lost its last digit or two can still open, with the wrong price for chips.

## The rules that it keeps

These are proved for any orders and any answers, in every allowed kitchen. The proofs cover the rules in site/src/rules/, and not the page around them. So it's only tested that the page gives the rules the right shift, shows and saves what they work out, and never crashes.

- **Food is never sold before it's ready, or after its holding time.**
- **The oldest goes first.** A tray is only sold from once each older one is empty or has expired.
- **Every portion is cooking, held, sold or discarded,** according to its age and the kitchen's times. Those four counts add up to what was cooked, the till agrees with the trays, and nothing is cooking or held at closing.
- **Advice uses only the sales that have already happened.** Take two matches in the same kitchen, with the same answers and the same sales or orders so far, and the same added time if it's been announced. They get the same ticket, advice, answers under "Next calls" and forecast on the chart, whoever was turned away and whatever is still to come. This doesn't say that the advice is good.
- **An entry that says "now" gives the same answer as the ticket that then asks about its dish,** whatever you answer to the calls ahead of it. What's proved is that the entry has the adviser's answer for that call, and that tray's portions. That the ticket has this answer too, and that the list has the right calls in the right order, is only tested. An entry for a later call can differ from its ticket.
- Each minute a dish sells what was ordered or all that's on its shelf, whichever is less. Picking out the dish's own orders from that minute's is only tested.
- An appliance cooks one tray at a time, and asks again in the minute that the tray comes out, unless it's too late for another. The calls get your answers in order, and an answer cooks just the batch that it names.
- **The report accounts for everyone who was turned away.** A call's "Turned away" is how far its answer raised the fewest people that the shift could still turn away, and is never negative. These figures and "the fewest possible" add up to exactly the people turned away. The report gets them by playing your answers again, and that this gives the shift that you saw is only tested.
- **"The fewest possible" is exact.** No way of answering turns away fewer, and some way turns away just that many. That also holds from any call on, given the answers before it.
- **Straight after a retake, a new match, new figures or a link that drops answers, one Undo brings them all back,** with their match and their kitchen. If the dropped shift was a retake with no new answer, Undo brings back the whole of the shift that it was retaken from. Otherwise only the latest dropped shift is kept, so dropping another loses the one before. An Undo straight after an answer takes back just that answer, and no Undo loses any of the current shift's answers but the last.
- **A shift stays in the kitchen that it began in.** Answering and retaking keep its figures, and other figures start a shift with no answers. Undo gives either an earlier point in this shift or the whole of the kept one, each with its own figures.
- **One dish's figures never change another dish's orders, and only its usual orders change its own.** At every minute its orders so far are the standard kitchen's in proportion, rounded down. The added time, the goals and the tip are the same in every kitchen.
- The Kitchen form refuses a dish's figures if it finds one of them wrong, and never otherwise. Which figures it finds wrong, and that it reads the rest as they were typed, is only tested.
- A dish's closing profit is its takings less the cost of all that was cooked. Adding up the three dishes is only tested.
- **Before kickoff, Wait never asks again later than cooking would.** And if nobody orders before the gates open, the planner puts a tray that would be binned by then behind Wait by just what it cost. That the advice is then Wait, and that the report blames Wait for no loss and nobody turned away, is only tested, for every cooking and holding time that allows such a tray.
- A wait lasts 3 minutes if a batch would come out during halftime, whatever the added time.
- No answer on a ticket has a better expected profit, in whole pounds, than the advised one. Working out those expectations is only tested.

The compiler also stops the views from making a match from its number, which would let them read ahead (see package.stet). site/src/shift.stet doesn't give them the match until closing, but no proof covers that.

These are only tested:

- In the standard kitchen, ten matches give the advice, profits and verdicts that were recorded for them.
- In the standard kitchen, following the advice makes at least two thirds of the best possible profit on ten matches. That doesn't hold of every match: it makes just over half in match 4346. The advice can also lose money, both where the margins are a few pence and on a dish with an ordinary margin. In match 1841, with `wings=30,22,96,155,3.33,5.39`, it loses £55.57 on the wings.
- The news and the score don't depend on what's to come, and the chart doesn't show the added time at any minute before it's announced.
- A call's "Turned away" counts only its own dish. Each figure is checked against a slow search of every answer for that dish, in generated shifts. For other kitchens, that search only covers shelves that hold up to three trays.
- The hindsight plan, against a search of every plan for halftime, or in generated kitchens for the last few calls. The calls' losses add up to the gap between your profit and the best.
- Which call each binned portion is put down to.
- Each reason on a ticket is borne out by the adviser's figures, in generated kitchens too.
- A later call's entry is planned for that call's minute, and follows the sales as they come. A shift has the same entries at a call after playing, Undo or a reload, and in another tab. Three entries are whole on a desktop and on a phone.
- One Undo puts back whatever any control or key did to the shift. Longer runs of answers, retakes, new matches, changes of kitchen and undos agree with a plain model.
- A shift that was saved before the waits changed keeps only its match and its kitchen, and the page says why once. The calls' times are recorded with the save's version, so a test fails if a wait changes and the version needs raising.
- No control or key saves over a shift that its tab hasn't shown.
- Both rush labels are whole, with nothing drawn over them, at every minute of a shift on a desktop and on a phone.
- Trays, shelves and charts don't overlap or overflow in the largest kitchen, on a desktop and on a phone, and a tray of 10 to 120 fits its picture.
- Each appliance's picture and caption are whole and inside it, free or cooking, at widths 16 pixels apart from 320 up.
- A link reads back as its match and its kitchen, and is applied only once. "My kitchen" outlasts reloads, Undo and links.
- The forecast's figures, the length of any other wait, the order of the queue, the profit before closing, all that the page draws and says, saving, and the controls.

Speed is only measured by hand. In Chromium on a desktop, the slowest kitchen found takes about 1.2 s to load its report in the busiest match, and under 60 ms for a ticket. The answers under "Next calls" add about 10 ms to each minute of the clock in the largest kitchen, where the slowest minute took under 60 ms to draw.

## What was decided where the brief is silent

- Each dish has its own appliance. People who find its shelf empty leave, and don't queue or switch dishes.
- Besides sales, the adviser knows its own trays, the timetable and how a usual crowd buys. It leaves out minutes in which the shelf was empty, since those understate demand. It tries each answer against quieter and busier crowds and earlier and later whistles, and picks the best on average.
- For a later call, the adviser tries each answer at that call's minute, against the crowds and whistles that it thinks possible now. In each of them, the trays that it already has go on selling until then. It doesn't know the added time until that's announced, even for a call that comes after.
- A ticket's "Sales so far" is the number of its dish that have sold. Its "Forecast" is the adviser's guess at the crowd, which the chart draws too. That counts 20 portions at the usual pace besides the real ones, so that a few customers can't swing it: 4 sold where 2.1 are usual gives 24 to 22.1, or 9% above usual.
- A wait lasts 3 minutes if a batch would be on sale in a rush, and otherwise up to 15. So it can be long during a rush that would be over before the batch was ready. Whatever the added time, a wait takes the halftime rush to run from 15:48, its usual start, to 16:05, the latest that it can end.
- At a call before kickoff, a wait is also no longer than the dish's cooking time. After kickoff it isn't cut short like that, to spare you idle calls in the first half. So a wait after kickoff can outlast a tray, and the advice or hindsight can still favour a tray that doesn't pay, for the sake of an earlier call. Even before kickoff they can favour one whose next call is later than Wait's and better timed, but never one that's binned by the time the gates open.
- The kitchen closes at 16:20, during the second half. It offers no batch that couldn't be sold by then, and bins what's left.
- A call's "Turned away" is how far its answer lowered the most people who could still be served that dish by closing, knowing every order, and with the later calls answered to serve the most. Cost and waste play no part. So any answer can be blamed, even a full tray that tied up the appliance at the wrong time. The totals give the fewest that any answers could turn away, unless that's 0.
- Undo and retaking are free, though you'll have seen what comes next.
- Retaking a call or starting a match keeps the shift that it drops. Undo first takes back any answers given since, and then brings that shift back, at its next call or its report. None is kept after that. Only the latest is kept, and dropping a shift with no answers leaves it as it is. So does dropping a retake that has no new answer, whether by a new match, new figures or a link, and Undo then brings back the finished shift's report. An answer that's been undone doesn't count as new.
- Tabs share one shift and the kept one, and both survive a reload. If a tab has missed another's save, its next answer, undo, retake, new match or save of the figures only brings it up to date. The form then stays open with what was typed, and says so.
- A shift that was saved before the waits last changed opens as the same match in the same kitchen, with no answers and no kept shift, since its answers would land on other calls. If it or its kept shift had any, the page says why, once. "My kitchen" and links aren't affected. A tab that still has the old page can't read a newer save, and playing there replaces it, so reload such a tab first.
- The forms say that Undo can bring the shift back whenever it has an answer, even at its report. "My kitchen" is disabled until there is one.
- A cost or a price may have a pound sign, and a comma for its point. A price that isn't above the cost is marked at the price.
- The adviser compares profits after rounding them to pounds, and a tie goes to cooking less. So where only pence are at stake it says to wait, because "No tray is likely to make as much as £1".
- A shelf shows two trays. With more, it shows the one that's selling and sums up the rest. A chart grows a lane for each tray that overlaps, and its scale follows the dish's usual orders.
- A link looks like `?match=7&pies=14,26,60,210,1.15,4.50&wings=…&chips=…`, with each dish's cooking time, holding time, full tray, usual orders, cost and price. The page takes it out of the address once it's been read. If the browser won't copy a link, the page shows it.

## The code

site/src/rules/ has the rules, with no vars or views. Begin at station.stet, and then read kitchen.stet and advice.stet. notice.stet has the entries under "Next calls". past.stet says when two matches look alike so far, and line.stet proves that the planner counts people as a real station serves them. menu.stet has a kitchen's figures, which entries.stet and link_format.stet read from text. progress.stet has what's saved, and Undo. site/src/shift.stet has the page's state, site/src/sharing.stet copies and opens links, and site/src/views/ draws it.

The page uses Stet's look, data table, dialogs, shortcuts, tooltips, toasts and icons. The charts and pictures are its own SVG, since Stet has no part for those. The news is a log and not toasts, because a tip has to stay readable for many calls. The report has no tabs, so that its charts and its table can be read together.
