import ../helpers { with_pence }

const sample =
  "match=7&pies=14,26,60,210,1.15,4.50&wings=9,16,44,160,3.00,7.00&chips=6,10,60,230,0.62,3.25"

// Links that have been sent have to go on working, so this spelling can't change.
expect link_query(7, with_pence) == sample

test "every link reads back as its match and its kitchen" (number: MatchNumber, menu: Menu) {
  expect read_link(link_query(number, menu)) == :to_match(number, menu)
}

test "a link still works after an app has escaped it or added to it" {
  expect read_link(each(sample.replace(",", "%2C"), "from=mail&{sample}&id=3"))
    == :to_match(7, with_pence)
}

test "an address with none of a link's parts isn't a link" {
  expect read_link(each("", "from=mail")) == :absent
}

test "a link with a figure that's missing, spare or not allowed can't be used" {
  (part, replacement) = each(
    ("match=7&", ""),
    ("match=7", "match="),
    ("match=7", "match=10000"),
    ("&wings=9,16,44,160,3.00,7.00", ""),
    ("pies=14,", "pies=0,"),
    ("pies=14,", "pies=,"),
    ("pies=14,", "pies="),
    ("pies=14,", "pies=%ff,"),
    (",44,", ",45,"),
    ("4.50", "4.505"),
    ("4.50", "1.15"),
    ("3.25", "3.25,1"),
  )
  expect read_link(sample.replace(part, replacement)) == :unusable
}

expect read_link("match=7") == :unusable
