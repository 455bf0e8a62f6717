# Reviews

## 2027-01-09, at bf4aba3

One small bug was found. No count, profit or verdict was wrong.

### Bug: late in halftime, a wait lasts 15 minutes though the batch would be on sale in the rush

- **Input.** In match 1, in the standard kitchen, answer Wait to calls 1 to 66. Call 67 is chips at 15:57. The board has shown 4 minutes of added time, so its ticket says "Halftime rush: 7 min left", which is until 16:04, and "Would be on sale 16:03–16:13".
- **Right answer.** "Ask again at 16:00", since README.md says "A wait lasts 3 minutes if a batch would be on sale in a rush".
- **What it did.** Wait says "Ask again at 16:12", and after that answer the fryer's next call is at 16:12. Call 65, wings at 15:54, likewise waits until 16:09 and not 15:57. So do the same two calls in match 8, whose rush lasts until 16:05.
- **Harm.** It's small. The cook loses 12 minutes of calls, but a batch from any of them would have missed the rush.

### For the owner to decide

README.md allows both of these.

- **An entry for a later call can be wrong until the call arrives, and looks just as sure as one that says "now".** In match 1, taking the advice, the wings entry for 15:48 says "Half (22)" from 15:39 and "Wait" from 15:45 to 15:47. Call 35's ticket then advises a full tray, with none laid out. In match 3, the chips entry for 15:45 says "Full (60)" until 15:44, and its ticket advises Wait. These are the adviser's true answers at each minute, and SPEC.md forbids it to look ahead. Should such an entry say that it may change?
- **Retaking a call and then starting a match loses the finished shift.** Finish match 1 with 40 Halves, press "Retake from call 21", answer nothing, and start match 2 from "New match". The form says "Undo can bring back your shift at match 1", but Undo gives call 21. The last 20 answers and the report are gone, since only the latest dropped shift is kept.

### What was tried

All of this was on the built page in Chromium, with models written separately in Python.

- 80 shifts of random answers, 70 of them in random or extreme kitchens, against a model that searches every plan. The totals, the profit, hindsight, the fewest possible, and each of 3,405 calls' time, waste, shortage and loss all agreed. The model took the standard orders from the program, and its rule for a wait's length.
- Matches 1 to 3 played through on the advice, with every entry under "Next calls" compared with its ticket. Each "now" entry matched. A model of the adviser bore out three of the later entries that changed.
- Odd figures and match numbers, such as ".5", "£1,50", "1.500", "1e3" and 23 digits. Links that were escaped, cut short, followed by a full stop, or had a parameter twice.
- Double clicks on the report's and the forms' buttons at four sizes, keys with modifiers, a link and Undo across two tabs, full storage (the page warns), a refused clipboard, and the table's sorting and pages.
- The largest kitchen, whose report loaded in about a second, and whose three entries were whole at 320 px.
