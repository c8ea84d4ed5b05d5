import ./length { mm }

const standard = Sizes {
  whole: 215 * mm,
  joint: 10 * mm,
  range: JointRange { least: 8 * mm, most: 12 * mm },
}

fn in_mm(spans: [(Int, Int)]) -> List<Span> {
  spans.map(((from, to)) => Span { from: from * mm, to: to * mm })
}

// The lengths of the bricks that are laid from 0, in tenths of a millimeter.
fn lengths(run: Int, proposed: [(Int, Int)], avoided: [(Int, Int)] = []) -> List<Int> {
  bricks = lay_run(Span { from: 0, to: run * mm }, in_mm(proposed), in_mm(avoided), standard)
  bricks.map(brick => brick.size() * 10 / mm)
}

test "good joints are kept as they were proposed" {
  expect lengths(666, [(215, 223), (438, 450)]) == [2150, 2150, 1025, 1035]
  expect lengths(665, [(215, 223), (438, 450)]) == [2150, 2150, 2150]
}

test "a joint that's out of range or outside the run is left out" {
  expect lengths(440, [(-10, 0), (210, 230), (440, 450)]) == [2150, 2150]
}

test "a sliver is shared with the brick beside it" {
  expect lengths(475, [(215, 225), (440, 450)]) == [2150, 1025, 1375]
}

test "a cut keeps away from the joints of the next row" {
  expect lengths(250, [], avoided: [(102, 112)]) == [1375, 1025]
  expect lengths(250, [], avoided: [(138, 148)]) == [1025, 1375]
}

test "a pier of a brick and a half doesn't start with a whole brick if that would line up" {
  pier = Span { from: 0, to: 655 * mm / 2 }
  expect lay_run(pier, [], in_mm([(215, 225)]), standard)[0].size() == standard.half()
}

test "a pier that's narrower than half a brick gets one small piece" {
  expect lengths(60, [(20, 30)]) == [600]
}

test "any proposal gives a run that's full and has its joints in range" (
  length: u16,
  proposed: List<(u16, u8)>,
) {
  run = Span { from: 0, to: (Int(length) + 1) * mm }
  joints = in_mm(proposed.map(((from, width)) => (Int(from), Int(from) + width)))
  bricks = lay_run(run, joints, joints, standard)
  mortar = joints_of(bricks)
  expect mortar.all(joint => 8 * mm <= joint.size() <= 12 * mm)
  expect bricks.sum(brick => brick.size()) + mortar.sum(joint => joint.size()) == run.size()
}
