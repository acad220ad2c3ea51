// Where a plot's labels go, so that none hides another.

// Lots are drawn up to this far from the middle, and labels stay as close.
pub const extent = 60

pub data Point { x: F64, y: F64 }

// A label is a disc of radius 7 with a rim. One that has moved leaves a small dot where its lot is.
const label_to_label = 16.0
const label_to_dot = 13.0

// Returns the middle of each lot's label. That's on the lot itself, unless another is too close.
pub fn place_labels(lots: [Point]) -> List<Point> {
  alone = lots.filter(lot => lots.count(other => gap(lot, other) < label_to_label) == 1)
  var labels = List<Point>(), taken = copy alone
  for lot in lots {
    label = if alone.has(lot) { lot } else { nearest_free(lot, lots, taken) }
    labels.push(label)
    taken.push(label)
  }

  labels
}

// Seven lots and six labels can't cover the grid.
fn nearest_free(lot: Point, dots: [Point], labels: [Point]) -> Point {
  var free = List<Point>()
  for y in -extent..=extent by 4 {
    for x in -extent..=extent by 4 {
      at = Point { x: F64(x), y: F64(y) }
      if is_clear(at, dots, label_to_dot) and is_clear(at, labels, label_to_label) { free.push(at) }
    }
  }

  free.min_by(at => gap(at, lot)) else panic("a style has at most seven parts")
}

fn is_clear(at: Point, others: [Point], room: F64) -> Bool {
  others.all(other => gap(at, other) >= room)
}

fn gap(one: Point, other: Point) -> F64 { (one.x - other.x).hypot(one.y - other.y) }
