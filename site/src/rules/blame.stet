// Traces each person who was turned away back to the call that could have fed them.
import ./calls { Call, asks_again }
import ./station { batch }
import ./timetable { closing }

// The portions that a call left uncooked, and the minutes in which they'd have been on sale.
data Gap { portions: Size, start: Int, end: Int }

// Returns how many people each of one dish's calls turned away. `missed` has a count for each
// minute. Those who came when no call had left a gap aren't blamed on any.
pub fn shortages(calls: [Call], missed: [Size]) -> List<Size> {
  claim result.size == calls.size and result.sum() <= missed.sum()

  // A call is never blamed for more than it left uncooked, so a full batch is never blamed at all.
  claim every i, call in calls {
    result[i] <= call.dish.full_batch - call.dish.portions(call.answer)
  }

  claim every i, row in blame_by_minute(calls, missed) { result[i] == row.sum() }

  rows = blame_by_minute(calls, missed)
  proof totals_fit(rows, missed, missed.size)
  rows.map(row => Size(row.sum()))
}

spec fn uncooked(call: Call) -> Int { call.dish.full_batch - call.dish.portions(call.answer) }

// Whether a call answers for an empty shelf in this minute, as README.md words the rule.
spec fn answers_for(call: Call, later_calls: [Call], minute: Int) -> Bool {
  cook_minutes = call.dish.cook_minutes
  is_ready = minute >= call.minute + cook_minutes
  is_fresh = minute < call.minute + cook_minutes + call.dish.hold_minutes and minute < closing
  is_delayed = minute < asks_again(call.dish, call.minute, call.answer) + cook_minutes
  is_replaced = any later in later_calls {
    later.answer != :wait
      and later.minute < call.minute + cook_minutes
      and later.minute + cook_minutes <= minute
  }

  is_ready and (is_fresh or is_delayed) and not is_replaced
}

// Has a row for each call, with how many of each minute's people are put down to it. Just one table
// meets these claims.
fn blame_by_minute(calls: [Call], missed: [Size]) -> List<List<Size>> {
  claim result.size == calls.size and every row in result { row.size == missed.size }

  // Nobody is counted twice, and a call isn't blamed for more than it left uncooked.
  claim every minute, people in missed { result.sum(row => row[minute]) <= people }
  claim every i, call in calls { result[i].sum() <= uncooked(call) }

  // A call is only blamed for the minutes that it answers for.
  claim every i, call in calls {
    every minute, blamed in result[i] { blamed == 0 or answers_for(call, calls[i + 1..], minute) }
  }

  // Everyone who was turned away in one of those is put down to it or to a later call, unless all
  // its missing portions are needed from then on.
  claim every i, call in calls {
    every minute, people in missed {
      if answers_for(call, calls[i + 1..], minute) {
        result[i..].sum(row => row[minute]) == people or result[i][minute..].sum() == uncooked(call)
      }
    }
  }

  // The latest call is blamed first, since it was the cook's last chance.
  first = calls.first() else return []
  var rows = blame_by_minute(calls[1..], missed)
  spec later_rows = rows
  var unexplained = List<Size>()
  for minute, people in missed {
    invariant unexplained.size == minute
    invariant every done in 0..minute {
      unexplained[done] == missed[done] - rows.sum(row => row[done])
    }

    unexplained.push(people - rows.sum(row => row[minute]))
  }

  rows.insert(0, blame(gap_left_by(first, calls[1..]), unexplained))
  prove every i in 1..calls.size {
    rows[i..] == later_rows[i - 1..] and calls[i + 1..] == calls[1..][i..]
  }

  rows
}

fn gap_left_by(call: Call, later_calls: [Call]) -> Gap {
  claim result.portions == uncooked(call)
  claim every minute: Int {
    (result.start <= minute < result.end) == answers_for(call, later_calls, minute)
  }

  tray = batch(call.dish, call.minute, call.dish.full_batch - call.dish.portions(call.answer))

  // A long wait can outlast the tray, and nothing could be ready before the next call's batch.
  cook_minutes = call.dish.cook_minutes
  var end = max(tray.expires, asks_again(call.dish, call.minute, call.answer) + cook_minutes)

  // If a batch went in before this one would have come out, the appliance couldn't have cooked
  // both. This call then only delayed the food, and only answers for that delay.
  for later in later_calls {
    if later.answer != :wait and later.minute < tray.ready {
      end = min(end, later.minute + cook_minutes)
    }
  }

  Gap { portions: tray.portions, start: tray.ready, end }
}

// Returns how many of each minute's people a gap explains. It works back from closing. Going
// forward would spend its portions on people that an earlier call could have served, and leave no
// call to answer for those who came after them.
fn blame(gap: Gap, people: [Size]) -> List<Size> {
  claim result.size == people.size and result.sum() <= gap.portions
  claim every minute, blamed in result {
    if gap.start <= minute < gap.end {
      blamed == people[minute]
        or (blamed < people[minute] and result[minute..].sum() == gap.portions)
    } else {
      blamed == 0
    }
  }

  var blamed = List.filled(people.size, Size(0)), portions = gap.portions
  for minute, count in reverse people {
    invariant blamed[minute..].sum() + portions == gap.portions
    invariant every earlier in 0..minute { blamed[earlier] == 0 }

    if gap.start <= minute < gap.end {
      blamed[minute] = min(count, portions)
      portions -= blamed[minute]
    }
  }

  blamed
}

// If no minute's people are counted twice, then nor are those of the first `minutes` together.
proof fn totals_fit(rows: [List<Size>], missed: [Size], minutes: Size) {
  require minutes <= missed.size and every row in rows { row.size == missed.size }
  require every minute, people in missed { rows.sum(row => row[minute]) <= people }

  claim rows.sum(row => row[..minutes].sum()) <= missed[..minutes].sum()

  if minutes > 0 { totals_fit(rows, missed, minutes - 1) }
}
