test parse_layout {
  "double"                        => Beds { adult_places: 2, places: 2 }
  "1 King + 2 singles"            => Beds { adult_places: 4, places: 4 }
  "queen bed, 2 bunks, child bed" => Beds { adult_places: 6, places: 7 }
  " 1 single+2 child beds "       => Beds { adult_places: 1, places: 3 }
}

test "a layout that can't be read is refused, and never guessed at" {
  bed = each("", "2", "hammock", "-1 double", "1 double 1 single", "65536 singles", "1 bed")
  expect parse_layout("double + {bed}") fails LayoutError.unknown_bed(_)
}

test "a cabin needs a bed for an adult" {
  expect parse_layout(each("2 child beds", "0 doubles")) fails LayoutError.no_adult_bed
}

test "a child can take any bed, but an adult can't take a child's" {
  beds = parse_layout("double + child bed")
  expect beds.can_sleep(Guests { adults: 2, children: 1 })
  expect beds.can_sleep(Guests { adults: 1, children: 2 })
  expect not beds.can_sleep(Guests { adults: 3 })
  expect not beds.can_sleep(Guests { adults: 2, children: 2 })
}
