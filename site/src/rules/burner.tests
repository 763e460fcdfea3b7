import ./curve { spot }
import ./vector { point }

test "a burner is at its peak in the middle, and drops glide out to its reach" {
  heat = heat_from([Burner { curve: spot(300, 300), reach: 100, peak: 280 }])
  expect 275 <= heat.under(point(300, 300)) <= 285
  expect heat.under(point(390, 300)) >= glide_point
  expect heat.under(point(410, 300)) < glide_point
  expect 125 <= heat.under(point(900, 50)) <= 135
}
