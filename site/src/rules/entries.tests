import ./menu { standard_menu }

// What a form makes of the standard pies with one entry changed, and which fields it says are
// wrong.
fn try_entry(field: Field, entry: Str) -> (Text?, List<Field>) {
  var entries = entries_of(standard_menu.pies)
  entries[Int(field)] = entry
  read = read_figures(entries).map(figures => entries_of(figures)[Int(field)])
  (read, Field.all.filter(other => is_wrong(entries, other)))
}

test "each figure is allowed up to its limits, and not beyond them" {
  (field, below, least, most, above) = each(
    (Field.cook_minutes, "2", "3", "30", "31"),
    (Field.hold_minutes, "4", "5", "60", "61"),
    (Field.full_batch, "8", "10", "120", "122"),
    (Field.usual_orders, "49", "50", "600", "601"),
    (Field.cost, "0.09", "0.10", "5.99", "20.01"),
    (Field.price, "3.00", "3.01", "20.00", "20.01"),
  )
  for entry in [least, most] { expect try_entry(field, entry) == (some(Text(entry)), []) }
  for entry in [below, above] { expect try_entry(field, entry) == (none, [field]) }
}

test "nothing is rounded to fit" {
  (field, entry) = each(
    (Field.cook_minutes, "4.5"),
    (Field.full_batch, "25"),
    (Field.price, "4.505"),
    (Field.cost, "1,000"),
  )
  expect try_entry(field, entry) == (none, [field])
}

test "no field takes what isn't a plain number" (field: Field) {
  entry = each("", " ", ".", "£", "ten", "-10", "1e1", "1 0", "10.0.0", "99999999999999999999999")
  expect try_entry(field, entry) == (none, [field])
}

test "money can be written as people write it" {
  expect try_entry(:price, each("4.5", "4.50", " £4.50 ", "4,50")).0 == "4.50"
  expect try_entry(:cost, ".62").0 == "0.62" and try_entry(:price, "7").0 == "7.00"
}

test "a cost that reaches the price is put down to the price" {
  expect try_entry(:cost, each("6", "20")) == (none, [Field.price])
}

test "every kitchen reads back from its entries" (menu: Menu) {
  expect read_menu(menu_entries(menu)) == menu
}
