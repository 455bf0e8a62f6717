// A link holds a match and a kitchen, as in ?match=7&pies=14,26,60,210,1.15,4.50&wings=…&chips=…
import url
import ./entries { entries_of, read_count, read_menu }
import ./matchday { MatchNumber }
import ./menu { Dish, Menu }

pub type Link = absent | unusable | to_match(number: MatchNumber, menu: Menu)

// The part of a link that follows its question mark.
pub fn link_query(number: MatchNumber, menu: Menu) -> Text {
  dishes = Dish.all.map(dish => "{dish.name}={entries_of(menu.figures(dish)).join(",")}")
  "match={number}&{dishes.join("&")}"
}

// Parameters that aren't ours are ignored, since mail and chat apps add their own.
pub fn read_link(query: Str) -> Link {
  match_text = url.find_param(query, "match")
  dishes = Dish.all.filter_map(dish => url.find_param(query, dish.name))
  if match_text is none and dishes.is_empty() { return :absent }

  count = read_count(match_text else return :unusable) else return :unusable
  menu = read_menu(dishes.map(dish => dish.split(',').list().map(entry => Text(entry))))
  :to_match(MatchNumber.of(count) else return :unusable, menu else return :unusable)
}
