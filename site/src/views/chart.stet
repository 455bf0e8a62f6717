// One dish's afternoon on a time line: its sales and shortages above, and its trays below.
import ../rules/menu { standard_menu }
import ../rules/station { Station }
import ../rules/timetable { Timetable, clock_time, closing }
import ../rules/tray { Tray }
import ../shift

// Heights are in pixels and widths are percentages, so the chart stretches and its text doesn't.
const label_room = 12
const baseline = 52
const bar_room = 48.0
const lane_height = 6
const least_lanes = 3

// The scale fits at least this many orders a minute in the standard kitchen, and others in
// proportion, so that a usual day never changes it.
const least_scale = 15

fn across(minutes: Int) -> F64 { F64(minutes) * 100.0 / F64(closing) }

// Trays take the lanes in turn, so there have to be enough for each to end before the next in its
// lane starts.
fn lanes_for(trays: [Tray]) -> Int {
  var lanes = least_lanes
  for tray in trays {
    lanes = max(lanes, trays.count(other => tray.started <= other.started < tray.expires))
  }

  lanes
}

// `proposed` is the tray that the cook is being asked about.
pub view Chart(station: Station, proposed: Tray? = none) {
  now = station.now()
  lanes = lanes_for(station.trays)
  axis = baseline + 2 + lanes * lane_height

  <svg
    class="chart"
    height={label_room + axis + 14}
    role="img"
    aria-label="{station.dish.title} sold and turned away, minute by minute"
  >
    // The rushes are named in a strip of their own, where nothing else is ever drawn.
    for rush in shift.timetable.rushes() {
      <text x="{across(rush.start + rush.end) / 2.0}%" y="9.5" text-anchor="middle">
        {rush.name}
      </text>
    }
    <g transform="translate(0 {label_room})">
      <Backdrop timetable={shift.timetable} axis={axis}/>
      if proposed is some(tray) { <Proposal tray={tray}/> }
      <Bars station={station}/>
      for i, tray in station.trays key i { <TrayLine tray={tray} lane={i % lanes} now={now}/> }
      if now < closing {
        <rect class="now" x="{across(now)}%" width="1.5" height={axis}/>
      }
    </g>
  </svg>
}

view Backdrop(timetable: Timetable, axis: Int) {
  for rush in timetable.rushes() {
    <rect
      class="rush"
      x="{across(rush.start)}%"
      width="{across(rush.end - rush.start)}%"
      height={axis}
    />
  }
  <rect class="rule" y={baseline} width="100%" height="1"/>
  for minute in 10..closing by 30 {
    <text x="{across(minute)}%" y={axis + 11} text-anchor="middle">{clock_time(minute)}</text>
  }
}

view Bars(station: Station) {
  turned_away = shift.turned_away_from(station.dish)
  forecast = shift.forecast(station.dish)
  orders = List.filled_by(closing, minute => {
    if minute < station.now() {
      F64(station.sales[minute].sold + turned_away[minute])
    } else {
      forecast.orders_at(minute)
    }
  })

  standard_orders = standard_menu.figures(station.dish).usual_orders
  least = F64(least_scale * station.figures.usual_orders) / F64(standard_orders)
  scale = bar_room / max(orders.max() else 0.0, least)

  for minute, sales in station.sales key minute {
    top_of_sold = F64(sales.sold) * scale
    <Bar kind="sold" minute={minute} bottom={0.0} top={top_of_sold}/>
    <Bar kind="turned-away" minute={minute} bottom={top_of_sold} top={orders[minute] * scale}/>
  }
  for minute in station.now()..closing {
    <Bar kind="forecast" minute={minute} bottom={0.0} top={orders[minute] * scale}/>
  }
}

view Bar(kind: Literal, minute: Int, bottom: F64, top: F64) {
  if top > bottom {
    <rect
      class={kind}
      x="{across(minute)}%"
      y={F64(baseline) - top}
      width="0.7%"
      height={top - bottom}
    />
  }
}

view TrayLine(tray: Tray, lane: Int, now: Int) {
  y = baseline + 3 + lane * lane_height

  <rect
    class="cooking"
    x="{across(tray.started)}%"
    y={y + 2}
    width="{across(tray.ready - tray.started)}%"
    height="1"
  />
  <rect
    class={if tray.discarded(now) > 0 { "binned" } else { "keeps" }}
    x="{across(tray.ready)}%"
    y={y}
    width="{across(tray.expires - tray.ready)}%"
    height="5"
    rx="2.5"
  />
}

view Proposal(tray: Tray) {
  <rect
    class="proposed"
    x="{across(tray.ready)}%"
    y="0.5"
    width="{across(tray.expires - tray.ready)}%"
    height={baseline}
    rx="3"
  />
}

pub view Legend() {
  <ul class="legend" aria-label="Key to the charts">
    <li><i class="sold"></i>"Sold"</li>
    <li><i class="turned-away"></i>"Turned away"</li>
    if not shift.is_closed {
      <li><i class="forecast"></i>"Forecast"</li>
      <li><i class="proposed"></i>"When this batch would be on sale"</li>
    }
    <li><i class="keeps"></i>"A tray's holding time"</li>
    <li><i class="binned"></i>"A tray with waste"</li>
  </ul>
}
