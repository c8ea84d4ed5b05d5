import ./examples { cottage }
import ./helpers { rect }
import ./length { mm }

test "a move names each thing that changes, and which way" {
  (a, b) = (rect(690, 310, 960, 620), rect(665, 320, 970, 600))
  expect describe_move(a, b, :metric) == "25 mm left, 10 mm up, 10 mm wider, 20 mm shorter"
  expect describe_move(b, a, :metric) == "25 mm right, 10 mm down, 10 mm narrower, 20 mm taller"
}

test "a fit tells moving from resizing" {
  var wall = cottage()
  expect describe_fit(cottage(), wall, :metric).starts_with("No better fit was found.")
  wall.apply(:place(1, rect(665, 900, 910, 1200)))
  expect describe_fit(cottage(), wall, :metric)
    == "Resized 1 opening. Window 1 was 1135 × 1200 mm, and is now 910 × 1200 mm."
  wall.apply(:place(3, rect(3590, 900, 1135, 1200)))
  expect describe_fit(cottage(), wall, :metric)
    == "Moved 1 opening and resized 1. Window 1 was 1135 × 1200 mm, and is now 910 × 1200 mm."
}

test "a fit names each opening that it resized, whether in width or in height" {
  var wall = cottage()
  wall.apply(:place(1, rect(665, 900, 1135, 1125)))
  wall.apply(:place(3, rect(3590, 900, 1143, 1200)))
  expect describe_fit(cottage(), wall, :imperial)
    == "Resized 2 openings."
      + ` Window 1 was 3' 8 11/16" × 3' 11 1/4", and is now 3' 8 11/16" × 3' 8 9/32".`
      + ` Window 3 was 3' 8 11/16" × 3' 11 1/4", and is now 3' 9" × 3' 11 1/4".`
}

test "limits in inches are rounded inward" {
  expect explain_limits("It", (150 * mm, 450 * mm), :imperial)
    == `It has to be from 5 15/16" to 1' 5 11/16".`
}
