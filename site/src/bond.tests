// Writes the first rows with S for a stretcher, H for a header, and the quarters of anything else.
fn rows(bond: Bond, count: Size) -> List<Text> {
  List.filled_by(count, row => {
    var text = "", last = 0
    for quarter in 1..=16 {
      if not bond.has_joint(row, quarter) { continue }
      size = quarter - last
      text.add(if size == 4 { "S" } else if size == 2 { "H" } else { "{size}" })
      last = quarter
    }

    text
  })
}

test "each bond has the pattern that it's named for" {
  expect rows(:stretcher, 3) == ["SSSS", "HSSS", "SSSS"]
  expect rows(:english, 3) == ["SSSS", "1HHHHHHH", "SSSS"]
  expect rows(:flemish, 2) == ["SHSHS", "1HSHSH"]
  expect rows(:header, 2) == ["HHHHHHHH", "1HHHHHHH"]
  expect rows(:garden, 5) == ["SSSS", "HSSS", "SSSS", "1HHHHHHH", "SSSS"]
  expect rows(:common, 7) == ["SSSS", "HSSS", "SSSS", "HSSS", "SSSS", "1HHHHHHH", "SSSS"]
  expect rows(:sussex, 2) == ["SSSH", "1SHSS"]
  expect rows(:stack, 2) == ["SSSS", "SSSS"]
}

test "only stack bond lets its joints line up" {
  expect Bond.all.filter(bond => not bond.forbids_straight_joints()) == [Bond.stack]
}
