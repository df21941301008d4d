import ./helpers/couple { couple_in, couple_season, season_after }

test "a stay holds its cabins until it vacates them or is lifted" {
  booked = couple_season()
  var chart = Chart(booked)
  chart.put(booked, 0, couple_in(0, 1))
  expect chart.holder(0, 0) == 0 and chart.holder(1, 1) == 0 and chart.is_free(booked, 1, 0)

  chart.vacate(booked, 0, Periods { first: 0, end: 1 })
  expect chart.is_free(booked, 0, 0) and not chart.is_free(booked, 1, 1)
  expect chart.lift(booked, 0) == couple_in(0, 1)
  expect chart == Chart(booked)
}

test "a chart with one leg replaced is the same as one made with it" {
  booked = each(couple_season(), season_after(0, 1), season_after(2, 2))
  cabins: [Size?; 4] = [none, 0, 1, 2]
  var legs = [cabins[each(0..4)], cabins[each(0..4)]], spliced = Chart(booked), made = Chart(booked)
  spliced.put(booked, 0, couple_in(legs[0], legs[1], booked))

  period = each(0..2)
  legs[period] = cabins[each(0..4)]
  made.put(booked, 0, couple_in(legs[0], legs[1], booked))
  spliced.vacate(booked, 0, Periods { first: period, end: period + 1 })
  spliced.put_from(booked, 0, period, made.lodgings[0].legs[period..period + 1])
  expect spliced == made
}
