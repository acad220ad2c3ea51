import ./samples { teal }

test "nine numbers are read, however they're laid out" {
  text = each(
    "45\t-25\t-10\r\n44\t-22\t-13\r\n42\t-27\t-17\r\n",
    "45.00,-25.00,-10.00, 44.00,-22.00,-13.00, 42.00,-27.00,-17.00",
    "45,00;-25,00;-10,00;44,00;-22,00;-13,00;42,00;-27,00;-17,00",
    "45.004 −25 −10 43.996 −22 −13 +42 −27 −17",
  )
  expect parse_readings(text) == teal
}

test "anything else is refused, and not guessed at" {
  text = each(
    "",
    "45 -25 -10 44 -22 -13 42 -27",
    "45 -25 -10 44 -22 -13 42 -27 -17 1",
    "D65 45 -25 -10\nA 42 -27 -17\nTL84 44 -22 -13",
    "-25 45 -10 44 -22 -13 42 -27 -17",
    "45 -25 -10 44 -22 -13 42 -27 1e300",
    "45 -25 -10 44 -22 -13 42 -27 NaN",
  )
  expect parse_readings(text) is none
}

test "a row of whole numbers from a CSV file is read" {
  text = each("45,-25,-10,44,-22,-13,42,-27,-17", "45,-25,-10\n44,-22,-13\n42,-27,-17")
  expect parse_readings(text) == teal
}

test "a number with a decimal comma isn't taken for two, when another has a point" {
  expect parse_readings("45,2\t25\t10\n44\t22\t13\n42.5\t1") is none
}

test "any readings can be pasted exactly" (readings: Readings) {
  rows = color.Light.all.map(light => {
    lab = readings.under(light)
    "{lab.l}\t{lab.a}\t{lab.b}"
  })

  expect parse_readings(rows.join("\n")) == readings
}
