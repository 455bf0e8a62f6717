// Makes up a match: its teams, its goals, its news and every order that its crowd will place.
import random
import ./menu { Dish, Menu, UsualOrders, standard_menu }
import ./timetable {
  AddedTime, Timetable, added_time_shown, closing, half_length, kickoff, least_added_time,
  most_added_time,
}
import ./usual { usual_per_minute }

// The same number always gives the same match.
pub type MatchNumber = Int where 1 <= it <= 9999, "Choose a number from 1 to 9999."

pub fn next_match(number: MatchNumber) -> MatchNumber { MatchNumber.of(number + 1) else 1 }

pub const home_team = "Kettleby Town"

const visiting_teams: List<Text> = [
  "Brinemouth", "Saltford Rovers", "Marrow Athletic", "Port Sorrel",
  "Barley Vale", "Crumbleton", "Leekley United", "Pepperhill",
]

pub fn visitors_at(number: MatchNumber) -> Text { visiting_teams[number % visiting_teams.size] }

// Something that happens early in the first half, and changes what people buy from then on. Each
// dish's column is a percentage of what it would have sold otherwise.
pub table Twist | pies: Int | wings: Int | chips: Int | news: Str {
  cold_wind     | 145       | 80         | 110        | "A bitter wind gets up. People are talking about hot pies."
  sunshine      | 60        | 130        | 100        | "The sun is out and the coats are off. It's weather for wings, not pies."
  school_trip   | 90        | 90         | 145        | "Six coachloads of schoolchildren turn up late, with chip money."
  kiosk_shut    | 130       | 130        | 130        | "The kiosk next door has lost its power. Its queue will be yours."
  free_pizza    | 70        | 70         | 70         | "A sponsor is handing out free pizza in your stand."
  wing_advert   | 90        | 145        | 90         | "Your wings are up on the big screen, and they look wonderful."
}

fn Twist.percent(self, dish: Dish) -> Int {
  match dish {
    :pies => @pies
    :wings => @wings
    :chips => @chips
  }
}

pub data Goal { minute: Int, is_home: Bool }
pub data Score { home: Int, away: Int }

// What the crowd asks for in one minute.
pub data Orders { pies: Size, wings: Size, chips: Size }

pub fn Orders.of_dish(self, dish: Dish) -> Size {
  match dish {
    :pies => @pies
    :wings => @wings
    :chips => @chips
  }
}

pub data Fixture {
  number: MatchNumber,
  visitors: Text,
  timetable: Timetable,
  goals: List<Goal>,
  twist: Twist,
  twist_minute: Int,
}

pub fn Fixture.score(self, minute: Int) -> Score {
  scored = @goals.filter(goal => goal.minute <= minute)
  Score { home: scored.count(goal => goal.is_home), away: scored.count(goal => not goal.is_home) }
}

// The first half's added time, once the whole ground has seen it.
pub fn Fixture.announced_time(self, minute: Int) -> AddedTime? {
  if minute >= added_time_shown { @timetable.added } else { none }
}

// A match, and the kitchen that it's played in.
pub data Matchday { fixture: Fixture, menu: Menu, orders: List<Orders> }
  where orders.size == closing

// Every kitchen's crowd is made from the standard one's, so no figure changes the random numbers.
pub fn Matchday.new(number: MatchNumber, menu: Menu = standard_menu) -> Matchday {
  claim result.menu == menu and result.fixture == standard_match(number).fixture
  claim every dish: Dish {
    result.orders_of(dish) == standard_match(number).resized(dish, menu.figures(dish).usual_orders)
  }

  standard = standard_match(number)
  pies = standard.resized(:pies, menu.pies.usual_orders)
  wings = standard.resized(:wings, menu.wings.usual_orders)
  chips = standard.resized(:chips, menu.chips.usual_orders)
  orders = List.filled_by(closing, i => Orders { pies: pies[i], wings: wings[i], chips: chips[i] })
  Matchday { fixture: standard.fixture, menu, orders }
}

// A dish's orders for a crowd of another size. It's the running total that's rounded down, so that
// a slow trickle isn't rounded away.
fn Matchday.resized(self, dish: Dish, usual: UsualOrders) -> List<Size> {
  claim result.size == closing
  claim every minute in 0..=closing {
    result[..minute].sum()
      == @orders_of(dish)[..minute].sum() * usual / standard_menu.figures(dish).usual_orders
  }

  standard = @orders_of(dish)
  standard_usual = standard_menu.figures(dish).usual_orders
  var orders = List<Size>(), before = 0
  for minute, people in standard {
    invariant orders.size == minute and before == standard[..minute].sum()
    invariant every done in 0..=minute {
      orders[..done].sum() == standard[..done].sum() * usual / standard_usual
    }

    orders.push(Size((before + people) * usual / standard_usual - before * usual / standard_usual))
    before += people
  }

  orders
}

// One dish's figures never change another dish's orders, and only its usual orders change its own.
pub proof fn only_usual_orders_change_a_crowd(
  number: MatchNumber,
  menu: Menu,
  other: Menu,
  dish: Dish,
) {
  require menu.figures(dish).usual_orders == other.figures(dish).usual_orders

  claim if Matchday(number, menu: menu) returns day {
    if Matchday(number, menu: other) returns other_day {
      day.orders_of(dish) == other_day.orders_of(dish) and day.fixture == other_day.fixture
    }
  }
}

// At every minute, a dish's orders so far are the standard kitchen's, in proportion to its usual
// orders and rounded down.
pub proof fn a_crowd_is_in_proportion(number: MatchNumber, menu: Menu, dish: Dish, minute: Size) {
  require minute <= closing

  claim if Matchday(number, menu: menu) returns day {
    if Matchday(number) returns standard {
      day.orders_of(dish)[..minute].sum()
        == standard.orders_of(dish)[..minute].sum() * menu.figures(dish).usual_orders
          / standard_menu.figures(dish).usual_orders
    }
  }
}

fn standard_match(number: MatchNumber) -> Matchday {
  var rng = random.new(number)
  timetable = Timetable { added: AddedTime(rng.between(least_added_time, most_added_time)) }
  fixture = Fixture {
    number,
    visitors: visitors_at(number),
    timetable,
    goals: make_goals(edit rng, timetable),
    twist: Twist.all[rng.below(Twist.all.size)],
    twist_minute: kickoff + rng.between(5, 14),
  }

  Matchday { fixture, menu: standard_menu, orders: make_orders(edit rng, fixture) }
}

pub fn Matchday.orders_of(self, dish: Dish) -> List<Size> {
  @orders.map(orders => orders.of_dish(dish))
}

fn make_goals(edit rng: random.Rng, timetable: Timetable) -> List<Goal> {
  var goals = List<Goal>()
  for minute in kickoff + 1..closing {
    is_in_play = minute < kickoff + half_length or minute > timetable.second_half()
    if is_in_play and rng.chance(0.04) { goals.push(Goal { minute, is_home: rng.chance(0.55) }) }
  }

  goals
}

fn make_orders(edit rng: random.Rng, fixture: Fixture) -> List<Orders> {
  pies = make_dish_orders(edit rng, fixture, :pies)
  wings = make_dish_orders(edit rng, fixture, :wings)
  chips = make_dish_orders(edit rng, fixture, :chips)
  List.filled_by(closing, i => Orders { pies: pies[i], wings: wings[i], chips: chips[i] })
}

fn make_dish_orders(edit rng: random.Rng, fixture: Fixture, dish: Dish) -> List<Size> {
  appetite = F64(rng.between(75, 125)) / 100.0
  usual_orders = standard_menu.figures(dish).usual_orders
  var orders = List<Size>()
  for minute in 0..closing {
    average = usual_per_minute(usual_orders, fixture.timetable, minute) * appetite
      * fixture.sway(dish, minute)
    orders.push(poisson(edit rng, average))
  }

  orders
}

// How the twist and the score multiply a dish's orders. A winning crowd buys more.
fn Fixture.sway(self, dish: Dish, minute: Int) -> F64 {
  score = @score(minute)
  mood = 100 + 12 * (score.home - score.away).clamp(-1, 1)
  twist = if minute >= @twist_minute { @twist.percent(dish) } else { 100 }
  F64(mood * twist) / 10_000.0
}

// Draws how many people turn up in a minute, by Knuth's method.
fn poisson(edit rng: random.Rng, average: F64) -> Size {
  limit = (-average).exp()
  var count: Size = 0, product = rng.float()
  while product > limit {
    count += 1
    product *= rng.float()
  }

  count
}
