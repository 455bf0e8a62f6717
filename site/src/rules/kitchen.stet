// The three stations, and the queue of calls that they put to the cook.
import ./calls { Call, asks_again }
import ./matchday { Orders }
import ./menu { Answer, Dish, Menu, Pounds }
import ./station { Sales, Station, batch }
import ./timetable { closing, has_time_to_cook }

// `stations` and `next_calls` have an entry for each dish. `calls` are those answered so far.
pub type Kitchen {
  pub readonly menu: Menu,
  pub readonly now: Size,
  pub readonly stations: List<Station>,
  pub readonly next_calls: List<Size>,
  pub readonly calls: List<Call>,
}
  claim @stations.size == Dish.all.size and @next_calls.size == Dish.all.size
  claim every i, station in @stations { station.dish == Dish.all[i] and station.now() == @now }
  claim every station in @stations { station.figures == @menu.figures(station.dish) }
  // No call was asked too late to finish a batch.
  claim every call in @calls {
    call.minute + @menu.figures(call.dish).cook_minutes < closing
  }
  // When a tray comes out, its appliance has a call: either its next, or one that's been answered.
  claim every i, station in @stations {
    every tray in station.trays {
      tray.ready == @next_calls[i]
        or (tray.ready < @next_calls[i]
          and any call in @calls { call.dish == station.dish and call.minute == tray.ready })
    }
  }
  // The clock never passes a call, unless it's too late to finish a batch.
  claim every i, due in @next_calls {
    @now <= due or due + @menu.figures(Dish.all[i]).cook_minutes >= closing
  }
  // The calls are few, which is how the prover knows that `replay` can't run out of memory.
  claim @calls.size <= @next_calls.sum() and every due in @next_calls { due <= 2 * closing }

pub fn Kitchen.new(menu: Menu) -> Kitchen {
  Kitchen {
    menu,
    now: 0,
    stations: Dish.all.map(dish => Station(dish, menu.figures(dish))),
    next_calls: List.filled(Dish.all.size, 0),
    calls: [],
  }
}

pub fn Kitchen.station(self, dish: Dish) -> read Station { @stations[Int(dish)] }

pub fn Kitchen.profit(self) -> Pounds { @stations.sum(station => station.profit()) }

// A call that's waiting for its answer, or still to come.
pub data Due { key dish: Dish, minute: Size }

// Each appliance's next call, soonest first. One that couldn't finish a batch by closing has none.
pub fn Kitchen.queue(self) -> List<Due> {
  Dish.all
    .map(dish => Due { dish, minute: @next_calls[Int(dish)] })
    .filter(due => has_time_to_cook(@menu.figures(due.dish), due.minute))
    .sorted_by(due => due.minute)
}

// The dish whose call has to be answered before the clock can go on.
pub fn Kitchen.calling(self) -> Dish? {
  Dish.all.first_where(dish => @next_calls[Int(dish)] <= @now and @station(dish).can_cook())
}

// Answers the call at the head of the queue. It does nothing if no call is waiting.
pub fn Kitchen.answer(edit self, answer: Answer) {
  claim @now == old @now and @menu == old @menu

  // An answer cooks just what it says, and only in the appliance that asked.
  claim every i, station in @stations {
    if old @calling() == station.dish and answer != :wait {
      station.trays
        == (old @stations)[i].trays
          + [batch(station.figures, @now, station.figures.portions(answer))]
    } else {
      station == (old @stations)[i]
    }
  }

  // The report is made from `calls`, so they have to be what was asked and answered.
  claim if old @calling() is some(asked) {
    @calls == old @calls + [Call { dish: asked, minute: @now, answer }]
  } else {
    @calls == old @calls
  }

  dish = @calling() else return
  figures = @menu.figures(dish)
  if answer != :wait { @stations[Int(dish)].cook(figures.portions(answer)) }
  @next_calls[Int(dish)] = asks_again(figures, @now, answer)
  @calls.push(Call { dish, minute: @now, answer })
}

pub fn Kitchen.serve(edit self, orders: Orders) {
  require @now < closing
  proved require @calling() is none
  claim @now == old @now + 1 and @calls == old @calls and @next_calls == old @next_calls
  claim @menu == old @menu
  claim every i, station in old @stations {
    station.after_serving(orders.of_dish(station.dish)) returns _
      and @stations[i] == station.after_serving(orders.of_dish(station.dish))
  }

  for edit station in @stations { station.serve(orders.of_dish(station.dish)) }
  @now += 1
}

// In each minute, a station sells what was ordered of its dish, or else less and runs out.
spec fn sells_what_it_can(sales: Sales, ordered: Int) -> Bool {
  sales.sold == ordered or (sales.sold < ordered and sales.is_sold_out)
}

// Runs the clock to the next call, and returns its dish. Returns none once the kitchen has closed.
pub fn Kitchen.run_to_call(edit self, orders: [Orders]) -> Dish? {
  claim result == @calling() and (result is not none or @now == closing)
  claim @calls == old @calls and @now >= old @now and @menu == old @menu

  // The report's reruns of the day meet the same crowd as `replay` does.
  claim every station in @stations {
    every minute in old @now..@now {
      sells_what_it_can(station.sales[minute], orders[minute].of_dish(station.dish))
    }
  }

  while @calling() is none and @now < closing { @serve(orders[@now]) }
  @calling()
}

// How many people found the shelf empty, in each minute so far.
pub fn turned_away(station: Station, orders: [Orders]) -> List<Size> {
  claim result.sum()
    == orders[..station.now()].sum(minute => minute.of_dish(station.dish))
      - station.sales.sum(minute => minute.sold)

  List.filled_by(station.now(), i => orders[i].of_dish(station.dish) - station.sales[i].sold)
}

// The kitchen after these minutes' orders and these answers. The clock stops early at a call that
// has no answer yet.
pub fn replay(menu: Menu, orders: [Orders], answers: [Answer]) -> Kitchen {
  require orders.size <= closing
  claim never panics except ["deep recursion"]
  claim terminates
  claim result.menu == menu and result.now <= orders.size
  claim result.now == orders.size or result.calling() is not none

  // The calls get the cook's answers, in order, and none is left waiting while there's one to give.
  claim result.calls.size <= answers.size
  claim every i, call in result.calls { call.answer == answers[i] }
  claim if result.calling() is not none { result.calls.size == answers.size }

  claim every station in result.stations {
    every minute, sales in station.sales {
      sells_what_it_can(sales, orders[minute].of_dish(station.dish))
    }
  }

  latest = orders.last() else return Kitchen(menu).with_answers(answers)
  kitchen = replay(menu, orders[..orders.size - 1], answers)
  if kitchen.calling() is not none { return kitchen }
  kitchen.after_serving(latest).with_answers(answers)
}

pub fn Kitchen.after_serving(take self, orders: Orders) -> Kitchen {
  require @now < closing
  proved require @calling() is none

  @serve(orders)
  self
}

pub fn Kitchen.after_answering(take self, answer: Answer) -> Kitchen {
  @answer(answer)
  self
}

// Gives each call that's waiting the next of the answers that hasn't been used.
pub fn Kitchen.with_answers(take self, answers: [Answer]) -> Kitchen {
  claim result.now == old @now and result.menu == old @menu
  claim every i, station in old @stations { result.stations[i].sales == station.sales }
  claim result.calling() is none or result.calls.size >= answers.size
  claim result.calls.size <= max(old @calls.size, answers.size)
  claim every i, call in result.calls {
    if i < old @calls.size { call == (old @calls)[i] } else { call.answer == answers[i] }
  }

  decreases max(0, answers.size - @calls.size)

  if @calling() is none { return self }
  answer = answers.get(@calls.size) else return self
  @after_answering(answer).with_answers(answers)
}
