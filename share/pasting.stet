// Readings that are copied from a spreadsheet or from a spectrophotometer's software.
import ./color { Axis, Hundredths, Lab, Lightness, Readings }

// Reads nine numbers, which are L*, a* and b* under each light in turn. Returns none for anything
// else, even a table with headings, since its lights might be in another order.
pub fn parse_readings(text: Str) -> Readings? {
  var numbers = List<Hundredths>()
  for cell in cells(text) { numbers.push(try parse_number(cell)) }
  if numbers.size != 9 { return none }
  Readings {
    daylight: try lab_of(numbers[..3]),
    shop: try lab_of(numbers[3..6]),
    home: try lab_of(numbers[6..]),
  }
}

pub fn cells(text: Str) -> List<Text> {
  spaced = text.replace(";", " ").replace("−", "-")
  spaced.words().list().flat_map(word => cells_in(word.strip_suffix(",") else word))
}

// A lone comma is a decimal point, as in 45,20. It can't be a row of two, since rows are of three.
fn cells_in(word: Str) -> List<Text> {
  pieces = word.split(',').list()
  if pieces is [whole, decimals] and not word.has('.') { return ["{whole}.{decimals}"] }
  pieces.filter(piece => not piece.is_empty()).map(piece => Text(piece))
}

// An instrument may give more places than the book keeps.
fn parse_number(cell: Str) -> Hundredths? { Hundredths.from_float(try cell.to_float(), :half_even) }

fn lab_of(numbers: [Hundredths]) -> Lab? {
  [l, a, b] = numbers else return none
  Lab { l: try Lightness.of(l), a: try Axis.of(a), b: try Axis.of(b) }
}
