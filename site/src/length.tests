test "millimeters are shown to a tenth" {
  expect Units.metric.figure(215 * mm) == "215"
  expect Units.metric.text(205 * mm / 2) == "102.5 mm"
  expect Units.metric.figure(mm * 996 / 100) == "10"
  expect Units.metric.mark(mm * 1024 / 10) == "102"
  expect Units.metric.range_text(8 * mm, 12 * mm) == "8–12 mm"
  expect Units.metric.range_text(10 * mm, 10 * mm + 1) == "10 mm"
}

test "inches are shown in feet and lowest fractions" {
  expect Units.imperial.figure(0) == `0"`
  expect Units.imperial.figure(inch * 3 / 8) == `3/8"`
  expect Units.imperial.figure(inch * 61 / 8) == `7 5/8"`
  expect Units.imperial.figure(inch * 81 / 2) == `3' 4 1/2"`
  expect Units.imperial.figure(inch * 147 / 4) == `3' 0 3/4"`
  expect Units.imperial.figure(24 * inch - 1) == `2' 0"`
}

test "a length can be typed in the usual ways" {
  for typed in ["2400", " 2400 mm", "240cm", "2.4 m", "2.4M"] {
    expect Units.metric.read(typed) == 2400 * mm
  }

  for typed in ["40.5", "40 1/2", "40-1/2in", `3' 4 1/2"`, `3'-4 1/2`, "3 ft 4.5 in", "3’ 4.5”"] {
    expect Units.imperial.read(typed) == inch * 81 / 2
  }

  expect Units.imperial.read(".5") == inch / 2
  expect Units.imperial.read("3'") == 36 * inch
}

test "a unit that's typed wins over the page's" {
  expect Units.metric.read(`3/8"`) == inch * 3 / 8
  expect Units.imperial.read("10 mm") == 10 * mm
}

test "what isn't plainly a length is refused" {
  units = each(Units.metric, Units.imperial)
  for typed in [
    "", "wide", "-5", "-1/2", "2,400", "1.2.3", "1/0", "1 2", "'", "99999999999999999999",
  ] {
    expect units.read(typed) is none
  }
}

test "what's shown reads back the same" (units: Units, steps: u16) {
  length = Int(steps) * units.finest
  expect units.read(units.figure(length)) == length
  expect units.read(units.text(length)) == length
}

test "any text reads as a length that isn't negative, or not at all" (units: Units, typed: Text) {
  expect (units.read(typed) else 0) >= 0
}
