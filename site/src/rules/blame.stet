// Traces each person who was turned away back to the call that could have fed them.
import ./calls { Call, asks_again }
import ./station { batch }

// The portions that a call left uncooked, and the minutes in which they'd have been on sale.
data Gap { portions: Size, start: Int, end: Int }

// Returns how many people each of one dish's calls turned away. `missed` has a count for each
// minute. Those who came when no call had left a gap aren't blamed on any.
pub fn shortages(calls: [Call], missed: [Size]) -> List<Size> {
  claim result.size == calls.size and result.sum() <= missed.sum()

  // A call is never blamed for more than it left uncooked, so a full batch is never blamed at all.
  claim every i, call in calls {
    result[i] <= call.dish.full_batch - call.dish.portions(call.answer)
  }

  gaps = List.filled_by(calls.size, i => gap_left_by(calls[i], calls[i + 1..]))
  var blamed = List.filled(calls.size, Size(0))

  // This works back from closing. Going forward would spend a late call's portions on people that
  // an earlier call could have served, and leave no call to answer for those who came after them.
  for minute, people in reverse missed {
    invariant blamed.sum() <= missed[minute..].sum()

    blame_latest(edit blamed, gaps, minute, people)
  }

  blamed
}

fn gap_left_by(call: Call, later_calls: [Call]) -> Gap {
  tray = batch(call.dish, call.minute, call.dish.full_batch - call.dish.portions(call.answer))

  // A long wait can outlast the tray, and nothing could be ready before the next call's batch.
  cook_minutes = call.dish.cook_minutes
  var end = max(tray.expires, asks_again(call.dish, call.minute, call.answer) + cook_minutes)

  // If a batch went in before this one would have come out, the appliance couldn't have cooked
  // both. This call then only delayed the food, and only answers for that delay.
  instead = later_calls.first_where(later => later.answer != :wait and later.minute < tray.ready)
  if instead is some(later) { end = later.minute + cook_minutes }
  Gap { portions: tray.portions, start: tray.ready, end }
}

// The latest call is blamed first, since it was the cook's last chance.
fn blame_latest(edit blamed: List<Size>, gaps: [Gap], minute: Int, people: Size) {
  proved require blamed.size == gaps.size
  proved require every i, gap in gaps { blamed[i] <= gap.portions }
  claim blamed.size == gaps.size and blamed.sum() <= old blamed.sum() + people
  claim every i, gap in gaps { blamed[i] <= gap.portions }

  var unexplained = people
  for i, gap in reverse gaps {
    invariant blamed.sum() + unexplained == old blamed.sum() + people

    if gap.start <= minute < gap.end {
      share = min(unexplained, gap.portions - blamed[i])
      blamed[i] += share
      unexplained -= share
    }
  }
}
