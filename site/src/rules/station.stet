// One dish's oven or fryer, its hot shelf and its till. The rules about food are all kept here.
import ./menu { Dish, Figures, Pounds }
import ./timetable { closing, has_time_to_cook }
import ./tray { Tray }

// What the till rang up in one minute, and whether that left the shelf empty.
pub data Sales { sold: Size, is_sold_out: Bool }

// `sales` has an entry for each minute that has passed. A station knows nothing of the orders to
// come, nor of how many people it has turned away.
pub type Station {
  pub readonly dish: Dish,
  pub readonly figures: Figures,
  pub readonly trays: List<Tray> = [],
  pub readonly sales: List<Sales> = [],
}
  claim @sales.size <= closing
  // Each tray cooks and keeps for as long as the menu says, and none is kept after closing.
  claim every tray in @trays {
    tray.started <= @sales.size
      and tray.ready == tray.started + @figures.cook_minutes
      and tray.expires == min(tray.ready + @figures.hold_minutes, closing)
  }
  // Nothing has been sold from a tray that's still cooking.
  claim every tray in @trays { tray.ready <= @sales.size or tray.sold == 0 }
  // One tray cooks at a time, so the trays are in order of age.
  claim every later in 0..@trays.size {
    every earlier in 0..later { @trays[earlier].ready <= @trays[later].started }
  }
  // There's at most one tray a minute, so the list can't outgrow the memory.
  claim @trays.size <= closing and every i, tray in @trays { i <= tray.started }
  // The till agrees with the trays.
  claim @sales.sum(minute => minute.sold) == @trays.sum(tray => tray.sold)
  // What's been sold from the trays that expired by any minute was rung up before that minute.
  claim every minute in 0..=@sales.size {
    @trays.sum(tray => if tray.expires <= minute { tray.sold } else { 0 })
      <= @sales[..minute].sum(sales => sales.sold)
  }

pub fn Station.new(dish: Dish, figures: Figures) -> Station { Station { dish, figures } }

pub fn Station.now(self) -> Size { @sales.size }

// Whether the appliance is free, with time to finish a batch before closing.
pub fn Station.can_cook(self) -> Bool {
  has_time_to_cook(@figures, @now()) and @trays.all(tray => tray.ready <= @now())
}

// The tray that a batch would be, if it went in at `started`.
pub fn batch(figures: Figures, started: Size, portions: Size) -> Tray {
  require has_time_to_cook(figures, started)
  claim result.started == started and result.portions == portions and result.sold == 0

  ready = started + figures.cook_minutes
  Tray { started, ready, expires: min(ready + figures.hold_minutes, closing), portions }
}

pub fn Station.cook(edit self, portions: Size) {
  proved require @can_cook()
  claim @trays == old @trays + [batch(@figures, @now(), portions)]
  claim @sales == old @sales and @dish == old @dish and @figures == old @figures

  @trays.push(batch(@figures, @now(), portions))
}

// Serves one minute's orders, and moves on to the next minute.
pub fn Station.serve(edit self, orders: Size) {
  require @now() < closing
  spec minute = old @sales.size
  spec before = old @trays
  claim @dish == old @dish and @figures == old @figures
  claim @sales.size == minute + 1 and @sales[..minute] == old @sales

  // A tray changes only by selling more.
  claim @trays.size == before.size
  claim every i, tray in @trays {
    tray.started == before[i].started
      and tray.portions == before[i].portions
      and tray.sold >= before[i].sold
  }

  // Food is never sold before it's ready, or after its holding time.
  claim every i, tray in @trays {
    if tray.sold > before[i].sold {
      @figures.cook_minutes <= minute - tray.started < @figures.cook_minutes + @figures.hold_minutes
    }
  }

  // The oldest goes first: a tray is only sold from once each older one is empty or has expired.
  claim every later in 0..@trays.size {
    every earlier in 0..later {
      if @trays[later].sold > before[later].sold {
        @trays[earlier].sold == @trays[earlier].portions or @trays[earlier].expires <= minute
      }
    }
  }

  // Each tray sells to all whom the older ones left unserved, for as long as it lasts.
  claim every i, tray in before {
    @trays[i].sold - tray.sold
      == (orders - before[..i].sum(older => older.held(minute))).clamp(0, tray.held(minute))
  }

  // Nobody is turned away while there's food on the shelf, and nothing is sold unasked.
  spec on_shelf = before.sum(tray => unsold_if(:held, old @figures, tray, minute))
  claim @sales[minute].sold == min(orders, on_shelf)
  claim @sales[minute].is_sold_out == (orders >= on_shelf)

  now = @now()
  held = @trays.sum(tray => tray.held(now))
  sold = sell_oldest_first(edit @trays, now, min(orders, held))
  @sales.push(Sales { sold, is_sold_out: sold == held })
}

// `serve` in a form that a claim can call.
pub fn Station.after_serving(take self, orders: Size) -> Station {
  require @now() < closing

  @serve(orders)
  self
}

// Returns how many portions were sold.
fn sell_oldest_first(edit trays: List<Tray>, now: Size, orders: Size) -> Size {
  var sold: Size = 0
  spec before = trays
  for i, edit tray in trays {
    // Without these, the proofs of each tray's sales and of their order need a long search.
    invariant sold == min(orders, before[..i].sum(older => older.held(now)))
    invariant every done in 0..i { sold == orders or trays[done].held(now) == 0 }

    taken = min(orders - sold, tray.held(now))
    tray.sold += taken
    sold += taken
  }

  sold
}

pub data Stock { cooking: Int, held: Int, sold: Int, discarded: Int }

type Place = cooking | held | discarded

// A tray's unsold portions if they belong in this place, and otherwise 0. It goes by the menu and
// the tray's age, and not by Tray's methods, so that a slip in one of those can't excuse itself.
spec fn unsold_if(place: Place, figures: Figures, tray: Tray, now: Int) -> Int {
  age = now - tray.started
  belongs = if age < figures.cook_minutes {
    Place.cooking
  } else if age < figures.cook_minutes + figures.hold_minutes and now < closing {
    Place.held
  } else {
    Place.discarded
  }

  if belongs == place { tray.portions - tray.sold } else { 0 }
}

pub fn Station.stock(self) -> Stock {
  // Each portion is in the right count.
  claim result.cooking == @trays.sum(tray => unsold_if(:cooking, @figures, tray, @now()))
  claim result.held == @trays.sum(tray => unsold_if(:held, @figures, tray, @now()))
  claim result.discarded == @trays.sum(tray => unsold_if(:discarded, @figures, tray, @now()))
  claim result.sold == @sales.sum(minute => minute.sold)

  // Every portion is cooking, held, sold or discarded.
  claim result.cooking + result.held + result.sold + result.discarded
    == @trays.sum(tray => tray.portions)
  claim result.cooking >= 0 and result.held >= 0 and result.sold >= 0 and result.discarded >= 0

  // No food is left out of the closing count.
  claim if @now() == closing { result.cooking == 0 and result.held == 0 }

  now = @now()
  var stock = Stock { cooking: 0, held: 0, sold: 0, discarded: 0 }
  for i, tray in @trays {
    invariant stock.cooking == @trays[..i].sum(done => unsold_if(:cooking, @figures, done, now))
    invariant stock.sold == @trays[..i].sum(done => done.sold)

    stock.cooking += tray.cooking(now)
    stock.held += tray.held(now)
    stock.sold += tray.sold
    stock.discarded += tray.discarded(now)
  }

  stock
}

// Food that's still cooking or held counts for nothing yet, either way.
pub fn Station.profit(self) -> Pounds {
  // At closing, it's what the till took less the cost of all that was cooked.
  claim if @now() == closing {
    result
      == @sales.sum(minute => minute.sold) * @figures.price
        - @trays.sum(tray => tray.portions) * @figures.cost
  }

  stock = @stock()
  stock.sold * @figures.margin() - stock.discarded * @figures.cost
}
