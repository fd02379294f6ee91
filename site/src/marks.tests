expect bar(420) == Span { from: 0, to: 420 }
expect stack([]) == []
expect stack([30, 0, 50]).map(span => (span.from, span.to)) == [(0, 30), (30, 30), (30, 80)]

test "a quarter of the amount makes a balloon half as wide" {
  expect balloon_radius(1000) == 10_000
  expect balloon_radius(250) == 5000
  expect balloon_radius(0) == 0
}

test "half the amount makes a shade half as far from white" {
  expect shade(0).lightness == 100.0
  expect shade(500) == Shade { lightness: 57.5, green_to_red: 2.0, blue_to_yellow: -14.0 }
  expect shade(1000) == Shade { lightness: 15.0, green_to_red: 4.0, blue_to_yellow: -28.0 }
}

test "balloons and shades can be measured against another full amount" {
  expect balloon_radius(360_000, full: 1_000_000) == 6000
  expect shade(500_000, full: 1_000_000) == shade(500)
}
