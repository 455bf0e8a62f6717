// Small drawings of food and people. Their captions give the same counts in words.
import ../rules/menu { Dish }
import ../rules/station { Station }

// A tray has room for this many portions at their full size. A larger tray's are drawn smaller.
const full_size_room = 60

// A portion's outline, in a square of 8 by 8.
table portion_shape(dish: Dish) -> Literal {
  :pies  => "M.4 4.2a3.6 3.2 0 0 1 7.2 0zM1 4.7h6l-.9 2.6H1.9z"
  :wings => "M4.6 6A3 2.8 0 1 1 6 4.6l1 1a1.1 1.1 0 1 1-1.4 1.4z"
  :chips => "M.8 1.6l1.5-.3 1 6H1.9zM3.3.6h1.5v6.7H3.6zM5.8 1.2l1.5.3-1 5.8H5.1z"
}

pub view TrayPicture(station: Station, portions: Int) {
  rows = if station.figures.full_batch <= full_size_room { 4 } else { 6 }
  size = 32.0 / F64(rows)
  spacing = 120.0 / F64(station.figures.full_batch.ceil_div(rows))

  <svg class="tray" viewBox="0 0 128 40" aria-hidden="true">
    <rect x="0.75" y="0.75" width="126.5" height="38.5" rx="4"/>
    for i in 0..portions {
      x = (F64(i / rows) + 0.5) * spacing
      <path
        d={portion_shape(station.dish)}
        transform="translate({x} {4.0 + size * F64(i % rows)}) scale({size / 8.0})"
      />
    }
  </svg>
}

// Those who were served are nearest the hatch, and hold their food. A big crowd bunches up to fit.
pub view Crowd(served: Int, turned_away: Int) {
  spacing = min(24.0, 270.0 / F64(max(served + turned_away, 1)))

  <svg class="crowd" viewBox="0 0 300 48" preserveAspectRatio="xMinYMax meet" aria-hidden="true">
    for i in reverse 0..served + turned_away {
      <g
        class="fan kit-{i % 3}"
        class.hungry={i >= served}
        transform="translate({F64(i) * spacing} {i * 5 % 7})"
      >
        <path class="coat" d="M5 48V27a9 9 0 0 1 18 0v21z"/>
        <circle class="face" cx="14" cy="12" r="6"/>
        <path
          class="wool"
          d="M8 10a6 6 0 0 1 4.6-5 2.2 2.2 0 1 1 2.8 0A6 6 0 0 1 20 10zM7.5 18h13v4H19v10h-4V22H7.5z"
        />
        if i < served { <circle class="food" cx="6" cy="31" r="4.5"/> }
      </g>
    }
  </svg>
}
