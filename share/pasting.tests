import ./samples { teal }

test "nine numbers are read, however they're laid out" {
  text = each(
    "45\t-25\t-10\r\n44\t-22\t-13\r\n42\t-27\t-17\r\n",
    "45.00,-25.00,-10.00, 44.00,-22.00,-13.00, 42.00,-27.00,-17.00",
    "45,00;-25,00;-10,00;44,00;-22,00;-13,00;42,00;-27,00;-17,00",
    "45.004 −25 −10 43.996 −22 −13 +42 −27 −17",
  )
  expect parse_readings(text) == teal
}

test "anything else is refused, and not guessed at" {
  text = each(
    "",
    "45 -25 -10 44 -22 -13 42 -27",
    "45 -25 -10 44 -22 -13 42 -27 -17 1",
    "D65 45 -25 -10\nA 42 -27 -17\nTL84 44 -22 -13",
    "-25 45 -10 44 -22 -13 42 -27 -17",
    "45 -25 -10 44 -22 -13 42 -27 1e300",
    "45 -25 -10 44 -22 -13 42 -27 NaN",
  )
  expect parse_readings(text) is none
}

test "a row of whole numbers from a CSV file is read" {
  text = each("45,-25,-10,44,-22,-13,42,-27,-17", "45,-25,-10\n44,-22,-13\n42,-27,-17")
  expect parse_readings(text) == teal
}

test "a number with a decimal comma isn't taken for two, when another has a point" {
  expect parse_readings("45,2\t25\t10\n44\t22\t13\n42.5\t1") is none
}

test "any readings can be pasted exactly" (readings: Readings) {
  rows = color.Light.all.map(light => {
    lab = readings.under(light)
    "{lab.l}\t{lab.a}\t{lab.b}"
  })

  expect parse_readings(rows.join("\n")) == readings
}

type Mark = no_decimals | point | comma
type Whole = Int where 0 <= it <= 99
type Digit = Int where 0 <= it <= 9
data Written { whole: Whole, tenths: Digit, mark: Mark }

// What goes between the numbers of a row, and between the rows.
const layouts: [(Str, Str)] = [
  ("\t", "\r\n"), (" ", " "), (";", "\n"), (", ", ",\n"), (",", "\n"), (",", ","),
]

test "a paste gives just the numbers that were written, if there are nine" (
  written: [Written; 12],
) {
  ((between, row_end), count) = (each(layouts), each(1..=12))
  var text = "", numbers = List<Hundredths>()
  for at, Written { whole, tenths, mark } in written[..count] {
    if at > 0 {
      text.add(if at % 3 == 0 { row_end } else { between })
    }

    // A file that has bare commas between its numbers can't have them inside too.
    text.add(match mark {
      :no_decimals => "{whole}"
      :comma if between != "," => "{whole},{tenths}"
      else => "{whole}.{tenths}"
    })

    numbers.push(Hundredths.units(whole * 100 + if mark is :no_decimals { 0 } else { tenths * 10 }))
  }

  read = parse_readings(text).map(readings => color.Light.all.flat_map(light => {
    lab = readings.under(light)
    List<Hundredths>() + [lab.l, lab.a, lab.b]
  }))

  expect read == if count == 9 { some(numbers) } else { none }
}
