test "a vessel that starts above the level stays empty" {
  vessels =
    [0.0, 1.0, 9.0].map(base => Vessel { base, width: 2.0, least: 0.0, most: F64.infinity() })
  expect find_level(vessels, 6.0) == 2.0
}

type Small = Int where 0 <= it <= 9

test "the vessels hold the total at the level" (
  shapes: List<(Small, Small, Small, Small)>,
  fill: Small,
) {
  if shapes.is_empty() { return }
  vessels = shapes.map(((base, width, below, above)) => Vessel {
    base: F64(base),
    width: 0.1 + F64(width),
    least: -F64(below),
    most: F64(above),
  })

  total = vessels.sum(vessel => vessel.least + (vessel.most - vessel.least) * F64(fill) / 9.0)
  level = find_level(vessels, total)
  expect (vessels.sum(vessel => vessel.amount(level)) - total).abs() < 1e-9
}
