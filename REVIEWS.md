# Reviews

## 2027-01-09, at bf4aba3

One small bug was found. No count, profit or verdict was wrong.

### Bug: late in halftime, a wait lasts 15 minutes though the batch would be on sale in the rush

- **Input.** In match 1, in the standard kitchen, answer Wait to calls 1 to 66. Call 67 is chips at 15:57. The board has shown 4 minutes of added time, so its ticket says "Halftime rush: 7 min left", which is until 16:04, and "Would be on sale 16:03–16:13".
- **Right answer.** "Ask again at 16:00", since README.md says "A wait lasts 3 minutes if a batch would be on sale in a rush".
- **What it did.** Wait says "Ask again at 16:12", and after that answer the fryer's next call is at 16:12. Call 65, wings at 15:54, likewise waits until 16:09 and not 15:57. So do the same two calls in match 8, whose rush lasts until 16:05.
- **Harm.** It's small. The cook loses 12 minutes of calls, but a batch from any of them would have missed the rush.

### For the owner to decide

README.md allows both of these.

- **An entry for a later call can be wrong until the call arrives, and looks just as sure as one that says "now".** In match 1, taking the advice, the wings entry for 15:48 says "Half (22)" from 15:39 and "Wait" from 15:45 to 15:47. Call 35's ticket then advises a full tray, with none laid out. In match 3, the chips entry for 15:45 says "Full (60)" until 15:44, and its ticket advises Wait. These are the adviser's true answers at each minute, and SPEC.md forbids it to look ahead. Should such an entry say that it may change?
- **Retaking a call and then starting a match loses the finished shift.** Finish match 1 with 40 Halves, press "Retake from call 21", answer nothing, and start match 2 from "New match". The form says "Undo can bring back your shift at match 1", but Undo gives call 21. The last 20 answers and the report are gone, since only the latest dropped shift is kept.

### What was tried

All of this was on the built page in Chromium, with models written separately in Python.

- 80 shifts of random answers, 70 of them in random or extreme kitchens, against a model that searches every plan. The totals, the profit, hindsight, the fewest possible, and each of 3,405 calls' time, waste, shortage and loss all agreed. The model took the standard orders from the program, and its rule for a wait's length.
- Matches 1 to 3 played through on the advice, with every entry under "Next calls" compared with its ticket. Each "now" entry matched. A model of the adviser bore out three of the later entries that changed.
- Odd figures and match numbers, such as ".5", "£1,50", "1.500", "1e3" and 23 digits. Links that were escaped, cut short, followed by a full stop, or had a parameter twice.
- Double clicks on the report's and the forms' buttons at four sizes, keys with modifiers, a link and Undo across two tabs, full storage (the page warns), a refused clipboard, and the table's sorting and pages.
- The largest kitchen, whose report loaded in about a second, and whose three entries were whole at 320 px.

## 2027-01-09, at 4cd8448

This second review looked where the first didn't, and found one more bug. The code hasn't changed since the first, so that one's bug is still open.

### Bug: the adviser and the report tell the cook to cook a tray that nobody can buy

- **Input.** Open `?match=1&pies=14,26,60,210,3,6&wings=9,16,44,160,3,7&chips=6,8,20,600,2,5`, which is the standard kitchen except that chips keep for 8 minutes, have a tray of 20 and have 600 usual orders. Take the advice twice. Call 3 is chips at 14:20, and says "Would be on sale 14:26–14:34". The gates open at 14:35.
- **Right answer.** Don't cook this tray, and don't blame the cook for leaving it out. SPEC.md has the page weigh running out against waste, and this tray is all waste. It can't serve anyone, whatever the crowd does, and a real cook could start the next one at 14:26 without cooking this one.
- **What it did.** The ticket says "Advice: Cook half a tray", over a button that says "Cook 10: sell about 0, bin 10". Wait is "£48 worse", and asks again at 14:35. Answer Wait and take all the later advice, and the report names it the costliest call: "Wait on chips −£90. It turned away 38 people. Hindsight says half".
- **In the standard kitchen too, in the report.** Take the advice all through match 615. One of the three costliest calls is call 17, "Wait on chips −£40. It turned away 5 people. Hindsight says half". Answer Half there, and all 30 are binned.
- **Harm.** The sums follow README.md's rules, but the page teaches a cook to throw food away on purpose. It isn't one odd kitchen: 346 of 1,536 chip fryers tried (cook 3 to 10, keep 5 to 12, tray 10 to 60, 230 to 600 orders) are advised a first tray that has expired when the gates open. In the standard kitchen, taking the advice in matches 1 to 2,000, it never advised a tray that it expected to sell none of.

### For the owner to decide

- **A click outside the Kitchen form throws away what was typed,** which can be 18 figures. Change the pies' cooking time to 20, click beside the form and open it again, and it says 14. Escape and Cancel close it too, but are harder to do by accident. Should a form with changes stay open?
- **The advice can lose money on a dish whose margin is ordinary.** README.md only warns of margins of a few pence. In match 1841, with `wings=30,22,96,155,3.33,5.39`, taking the advice sells 49 wings and bins 47, which loses £55.57 on them. That happened to 20 of 6,000 random dishes that sell for 1.5 to 4.5 times their cost. Should README.md say so?

### What was tried

- On the built page in Chromium, 1,327 random answers, undos, retakes, new matches and changes of kitchen across two tabs. After each, both tabs' text, charts and pictures were the same as a fresh load of the save.
- All 9,999 matches in the standard kitchen and 2,000 random kitchens, on the advice, with the rules built as a native program. Nothing panicked, and the advice never beat hindsight. It made under two thirds of hindsight in 117 standard matches, and 4346 is the worst, as README.md suggests.
- Shortcuts behind each dialog, Enter held on an answer and on Undo, Back after a link and after another tab's answer, storage that's blocked or cleared, no clipboard, the Kitchen form left open over closing, and a dish filter with no rows. None lost an answer or gave a wrong one.
- Widths from 320 to 1,366 px, phones on their side, and forced colours. At 320 px and from about 900 to 930, "Wing fryer is free" runs up to 20 px past its fryer, which is only untidy.
- The largest kitchen with the processor slowed four times. In the nine calls timed, no pause reached 100 ms, and the report loaded in 1.7 s.

## 2027-01-09, after the ticket "Five faults"

Nothing above is still open.

- Both bugs are fixed, and so are the lost shift after a retake, the click outside the Kitchen form and the fryers' captions.
- The owner has settled the other two questions. Later entries under "Next calls" stay as they are, and README.md now says that the advice can lose money on a dish with an ordinary margin.
