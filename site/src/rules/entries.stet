// A kitchen's figures as text, which is how a form or a link holds them.
import ./menu {
  CookMinutes, Dish, Figures, FullBatch, HoldMinutes, Menu, PortionMoney, Pounds, UsualOrders,
}

pub table Field | title: Str     | unit: Str  | allowed: Str {
  cook_minutes  | "Cooking time" | "min"      | "Enter 3 to 30 whole minutes."
  hold_minutes  | "Holding time" | "min"      | "Enter 5 to 60 whole minutes."
  full_batch    | "Full tray"    | "portions" | "Enter an even number from 10 to 120."
  usual_orders  | "Usual orders" | "a match"  | "Enter a whole number from 50 to 600."
  cost          | "Cost"         | "£"        | "Enter pounds and pence, from £0.10 to £20.00."
  price         | "Price"        | "£"        | "Enter pounds and pence, above the cost and from £0.10 to £20.00."
}

// One dish's entries, in the order of `Field.all`.
pub fn entries_of(figures: Figures) -> List<Text> {
  [
    "{figures.cook_minutes}",
    "{figures.hold_minutes}",
    "{figures.full_batch}",
    "{figures.usual_orders}",
    "{figures.cost}",
    "{figures.price}",
  ]
}

// Every dish's entries, in the order of `Dish.all`.
pub fn menu_entries(menu: Menu) -> List<List<Text>> {
  Dish.all.map(dish => entries_of(menu.figures(dish)))
}

// Returns none if any entry is missing, spare or not allowed.
pub fn read_menu(entries: [List<Text>]) -> Menu? {
  [pies, wings, chips] = entries else return none
  Menu {
    pies: try read_figures(pies),
    wings: try read_figures(wings),
    chips: try read_figures(chips),
  }
}

fn read_figures(entries: [Text]) -> Figures? {
  // A form is never refused without one of its fields saying why.
  claim if entries.size == Field.all.size {
    (result is none) == any field: Field { is_wrong(entries, field) }
  }

  [cook, hold, tray, orders, cost, price] = entries else return none
  Figures {
    cook_minutes: try CookMinutes.of(try read_count(cook)),
    hold_minutes: try HoldMinutes.of(try read_count(hold)),
    full_batch: try FullBatch.of(try read_count(tray)),
    usual_orders: try UsualOrders.of(try read_count(orders)),
    cost: try read_money(cost),
    price: try read_price(price, cost),
  }
}

pub fn is_wrong(entries: [Text], field: Field) -> Bool {
  entry = entries[Int(field)]
  match field {
    :cook_minutes => CookMinutes.of(read_count(entry) else return true) is none
    :hold_minutes => HoldMinutes.of(read_count(entry) else return true) is none
    :full_batch => FullBatch.of(read_count(entry) else return true) is none
    :usual_orders => UsualOrders.of(read_count(entry) else return true) is none
    :cost => read_money(entry) is none
    :price => read_price(entry, entries[Int(Field.cost)]) is none
  }
}

pub fn read_count(entry: Str) -> Int? { entry.trim().parse_digits(10) }

// A cost that's wrong says so itself, and isn't held against the price.
fn read_price(entry: Str, cost_entry: Str) -> PortionMoney? {
  price = try read_money(entry)
  if read_money(cost_entry) is some(cost) and price <= cost { none } else { price }
}

// Some phones' number pads have only a comma. With at most two digits after it, it can't be one
// that marks thousands.
fn read_money(entry: Str) -> PortionMoney? {
  amount = (entry.trim().strip_prefix("£") else entry.trim()).replace(",", ".")
  (_, pence) = amount.cut('.')
  if not amount.bytes.all(c => c is '0'..='9' | '.') or (pence?.size else 0) > 2 { return none }
  PortionMoney.of(try Pounds.read(amount))
}
