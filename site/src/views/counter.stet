// One dish's part of the kitchen, drawn in the order that its food moves: appliance, shelf, crowd.
import ../rules/menu { Dish }
import ../rules/station { Station }
import ../rules/timetable { gates_open }
import ../rules/wording { pounds }
import ../shift
import ./chart { Chart, Legend }
import ./pictures { Crowd, TrayPicture }

// A tray is marked as going off when it has this many minutes left.
const warning_minutes = 3

const shelf_places = 2

pub view Counters() {
  <div class="counters">
    for dish in Dish.all { <Counter dish={dish}/> }
    <Legend/>
  </div>
}

view Counter(dish: Dish) {
  live station = shift.kitchen.station(dish)
  live figures = @station.figures
  live turned_away = shift.turned_away_from(dish)
  live is_calling = shift.is_asking and shift.kitchen.calling() == dish

  <section class="counter dish-{dish.name}" class.calling={@is_calling} aria-label={dish.title}>
    <header>
      <h2>{dish.title}</h2>
      <p>
        "Cook {@figures.cook_minutes} min · keep {@figures.hold_minutes} min · cost {pounds(@figures.cost)} · sell {pounds(@figures.price)}"
      </p>
      <Tally station={@station} turned_away={@turned_away.sum()}/>
    </header>
    if not shift.is_closed {
      <div class="scene">
        <Appliance station={@station}/>
        <Shelf station={@station}/>
        <Hatch station={@station} turned_away={@turned_away.last() else 0}/>
      </div>
    }
    <Chart station={@station} proposed={if @is_calling { shift.ticket?.tray } else { none }}/>
  </section>
}

view Tally(station: Station, turned_away: Int) {
  stock = station.stock()

  <ul class="tally">
    <li><b>"{stock.cooking}"</b>" cooking"</li>
    <li><b>"{stock.held}"</b>" held"</li>
    <li><b>"{stock.sold}"</b>" sold"</li>
    <li class.binned={stock.discarded > 0}><b>"{stock.discarded}"</b>" binned"</li>
    <li class.turned-away={turned_away > 0}><b>"{turned_away}"</b>" turned away"</li>
  </ul>
}

view Appliance(station: Station) {
  now = station.now()
  cooking = station.trays.first_where(tray => tray.cooking(now) > 0)

  <figure class="appliance" class.fryer={station.dish != :pies} class.lit={cooking is not none}>
    <div class="window">
      if cooking is some(tray) {
        <TrayPicture station={station} portions={tray.portions}/>
      }
    </div>
    <figcaption>
      if cooking is some(tray) {
        "Ready in {tray.ready - now} min"
      } else {
        "{station.dish.appliance} is free"
      }
    </figcaption>
  </figure>
}

view Shelf(station: Station) {
  now = station.now()
  held = station.trays.filter(tray => tray.held(now) > 0)

  // If they don't all fit, the last place sums up those behind the one that's selling.
  drawn = if held.size <= shelf_places { held.size } else { shelf_places - 1 }

  <div class="shelf" class.stocked={not held.is_empty()}>
    if held.is_empty() { <p>"The hot shelf is empty"</p> }
    for i, tray in held[..drawn] key tray.started {
      minutes_left = tray.expires - now
      <figure class.going-off={minutes_left <= warning_minutes}>
        if i == 0 and held.size > 1 { <b class="selling">"Selling first"</b> }
        <TrayPicture station={station} portions={tray.held(now)}/>
        <div
          class="freshness"
          style.width="{100 * minutes_left / station.figures.hold_minutes}%"
        ></div>
        <figcaption>
          <span>"{tray.held(now)} left ·"</span>" "<span>"{minutes_left} min"</span>
        </figcaption>
      </figure>
    }
    if drawn < held.size {
      <figure>
        <b class="more">"{held.size - drawn} more trays"</b>
        <figcaption>"{held[drawn..].sum(tray => tray.held(now))} left"</figcaption>
      </figure>
    }
  </div>
}

// The people who came in the last minute.
view Hatch(station: Station, turned_away: Int) {
  served = station.sales.last()?.sold else 0

  <figure class="hatch">
    <Crowd key={station.now()} served={served} turned_away={turned_away}/>
    <figcaption>
      if station.now() < gates_open {
        "The gates are shut"
      } else if served + turned_away == 0 {
        "Nobody at the hatch"
      } else {
        "Just now: {served} served"
        if turned_away > 0 {
          <span class="turned-away">", {turned_away} turned away"</span>
        }
      }
    </figcaption>
  </figure>
}
