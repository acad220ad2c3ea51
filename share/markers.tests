fn apart(one: Point, other: Point) -> F64 { (one.x - other.x).hypot(one.y - other.y) }

fn expect_readable(lots: [Point]) {
  labels = place_labels(lots)
  expect labels.size == lots.size
  for i, label in labels {
    expect label.x.abs() <= 60.0 and label.y.abs() <= 60.0
    for j in 0..lots.size {
      if j != i {
        expect apart(label, labels[j]) >= 15.0 and apart(label, lots[j]) >= 10.0
      }
    }
  }
}

test "lots with room keep their labels on them" {
  lots = [Point { x: 0.0, y: 0.0 }, Point { x: 16.0, y: 0.0 }, Point { x: -41.0, y: 7.0 }]
  expect place_labels(lots) == lots
}

test "seven lots in one place all have readable labels, even at the edge" {
  expect_readable(
    List.filled(
      7,
      each(Point { x: 0.0, y: 0.0 }, Point { x: 60.0, y: 0.0 }, Point { x: -42.0, y: 42.0 }),
    )
  )
}

type Coordinate = Int where -60 <= it <= 60
type Spread = Int where 1 <= it <= 6
type Places = List<(Coordinate, Coordinate)> where it.size <= 7

test "no label covers another, or another's lot" (places: Places, shrink: Spread) {
  expect_readable(places.map(((x, y)) => Point { x: F64(x / shrink), y: F64(y / shrink) }))
}
