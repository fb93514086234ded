fn shelf(name: Str) -> Shelf { parse_shelf(name) else panic("no such shelf") }

test "a shelf's name reads back" (any_shelf: Shelf) {
  expect parse_shelf("{any_shelf}") == any_shelf
}

test "a name outside the cave isn't a shelf" {
  expect parse_shelf(each("", "a", "a0", "a13", "g1", "1a", "a+1", "é1", "a99999999999999999999"))
    is none
}

test "it's cool and dry by the door, and dampest in the back corners" {
  expect shelf("c1").bare_climate() == Climate { temperature: 7, humidity: 77 }
  expect shelf("c12").bare_climate() == Climate { temperature: 14, humidity: 91 }
  expect shelf("f12").bare_climate() == Climate { temperature: 14, humidity: 96 }
}
