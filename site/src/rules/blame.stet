// Traces the people who were turned away back to the calls that could have fed them.
//
// As in planner.stet, the day's people stand in one line, and each tray serves an unbroken run of
// it. A fuller tray reaches further along the line, so the later trays start further along too, and
// may still be serving people long after it has expired.
import ./calls { Call, asks_again }
import ./station { batch }
import ./timetable { closing }

// Returns how many people each of one dish's calls turned away. `orders` has a count for each
// minute. The latest call is blamed first, since it was the cook's last chance.
pub fn shortages(calls: [Call], orders: [Size]) -> List<Size> {
  claim result.size == calls.size

  // A call is blamed for those that its full tray would serve, besides the later calls' full trays.
  claim every i, blamed in result {
    blamed == served(calls, orders, full_from: i) - served(calls, orders, full_from: i + 1)
  }

  // Together, they're blamed for no more than the day's own trays left unserved.
  claim result.sum() <= orders.sum() - served(calls, orders, full_from: calls.size)

  // A call is never blamed for more than it left uncooked, so a full batch is never blamed at all.
  claim every i, call in calls { result[i] <= uncooked(call) }

  var blamed = List<Size>()
  for i in 0..calls.size {
    invariant blamed.sum()
      == served(calls, orders, full_from: 0) - served(calls, orders, full_from: i)

    proof a_fuller_tray_serves_more(calls, orders, i, 0)
    blamed.push(Size(served(calls, orders, full_from: i) - served(calls, orders, full_from: i + 1)))
  }

  blamed
}

spec fn uncooked(call: Call) -> Int { call.dish.full_batch - call.dish.portions(call.answer) }

// How many people these calls would serve if, from the one at `full_from` on, each had cooked a
// full tray. Older trays reach this far along the line.
fn served(calls: [Call], orders: [Size], full_from: Size = 0, reached: Int = 0) -> Int {
  claim 0 <= result <= max(0, orders.sum() - reached)

  call = calls.first() else return 0
  run = run_served(call, calls[1..], orders, full_from == 0, reached)
  served_later = served(calls[1..], orders, full_from: max(0, full_from - 1), reached: run.end)
  run.end - run.start + served_later
}

// Minutes, or places in the line, from `start` up to but not including `end`.
data Span { start: Int, end: Int }

// The places in the line that a call's tray serves, if older trays reach this far along it.
fn run_served(
  call: Call,
  later_calls: [Call],
  orders: [Size],
  is_full: Bool,
  reached: Int,
) -> Span {
  spec size = if is_full { call.dish.full_batch } else { call.dish.portions(call.answer) }
  claim reached <= result.start <= result.end <= result.start + size

  // It serves people only in the minutes that the call answers for, and in those it turns nobody
  // away until it's empty.
  claim every minute in 0..orders.size {
    every place in max(reached, orders[..minute].sum())..orders[..minute + 1].sum() {
      (result.start <= place < result.end)
        == (answers_for(call, later_calls, minute) and place < result.start + size)
    }
  }

  portions = if is_full { call.dish.full_batch } else { call.dish.portions(call.answer) }
  minutes = on_sale(call, later_calls)
  start = max(reached, ordered_before(orders, minutes.start))
  Span { start, end: max(start, min(start + portions, ordered_before(orders, minutes.end))) }
}

fn ordered_before(orders: [Size], minute: Int) -> Int {
  claim 0 <= result <= orders.sum()

  orders[..min(minute, orders.size)].sum()
}

// Whether a call answers for having food on sale in this minute, as README.md words the rule.
spec fn answers_for(call: Call, later_calls: [Call], minute: Int) -> Bool {
  cook_minutes = call.dish.cook_minutes
  is_ready = minute >= call.minute + cook_minutes
  is_fresh = minute < call.minute + cook_minutes + call.dish.hold_minutes and minute < closing
  is_delayed = minute < asks_again(call.dish, call.minute, call.answer) + cook_minutes
  is_replaced = any later in later_calls {
    later.answer != :wait
      and later.minute < call.minute + cook_minutes
      and later.minute + cook_minutes <= minute
  }

  is_ready and (is_fresh or is_delayed) and not is_replaced
}

// The minutes in which a call's food was on sale, or would have been but for a wait.
fn on_sale(call: Call, later_calls: [Call]) -> Span {
  claim every minute: Int {
    (result.start <= minute < result.end) == answers_for(call, later_calls, minute)
  }

  tray = batch(call.dish, call.minute, call.dish.full_batch)

  // A long wait can outlast the tray, and nothing could be ready before the next call's batch.
  cook_minutes = call.dish.cook_minutes
  var end = max(tray.expires, asks_again(call.dish, call.minute, call.answer) + cook_minutes)

  // If a batch went in before this one would have come out, the appliance couldn't have cooked
  // both. This call then only delayed the food, and only answers for that delay.
  for later in later_calls {
    if later.answer != :wait and later.minute < tray.ready {
      end = min(end, later.minute + cook_minutes)
    }
  }

  Span { start: tray.ready, end }
}

// Filling one more tray never turns anyone away, and serves no more people than it adds portions.
proof fn a_fuller_tray_serves_more(calls: [Call], orders: [Size], i: Size, reached: Int) {
  require i < calls.size

  claim 0
    <= served(calls, orders, full_from: i, reached: reached)
      - served(calls, orders, full_from: i + 1, reached: reached)
    <= uncooked(calls[i])

  spec real = run_served(calls[0], calls[1..], orders, false, reached)
  if i > 0 {
    a_fuller_tray_serves_more(calls[1..], orders, i - 1, real.end)
  } else {
    spec full = run_served(calls[0], calls[1..], orders, true, reached)
    starting_later_serves_fewer(calls[1..], orders, real.end, full.end)
  }
}

// Full trays that start further along the line serve fewer, but by no more than the places skipped.
proof fn starting_later_serves_fewer(calls: [Call], orders: [Size], near: Int, far: Int) {
  require near <= far

  claim 0
    <= served(calls, orders, reached: near) - served(calls, orders, reached: far)
    <= far - near

  if calls.size > 0 {
    starting_later_serves_fewer(
      calls[1..],
      orders,
      run_served(calls[0], calls[1..], orders, true, near).end,
      run_served(calls[0], calls[1..], orders, true, far).end,
    )
  }
}
