import ./helpers { with_openings }
import ./length { mm }
import ./odd_walls { odd_broken_wall, odd_wall }
import ./setting_out { has_whole_headers }
import ./span { Rect, Span }
import ./wall { Wall, least_pier }

// An odd wall's brick, joints and bond, with a door that leaves a pier of this width on its left.
fn left_pier_wall(odd: Wall, pier: Int) -> Wall {
  wall = Wall(1500 * mm, 900 * mm, odd.brick, odd.joints, odd.bond, odd.allows_broken_bond)
  from = max(pier, least_pier)
  door = Rect { across: Span { from, to: from + 600 * mm }, up: Span { from: 0, to: 900 * mm } }
  with_openings(wall, [door])
}

test "no brick is to be cut to what reads as the length of a whole brick or a whole header" (
  seed: u32,
  units: Units,
  hair: i8,
) {
  for odd in [
    odd_wall(seed, units, largest: 2500 * mm),
    odd_broken_wall(seed, units, largest: 2500 * mm),
  ] {
    var uncut: List<Text> = [units.text(odd.brick.length)]
    if has_whole_headers(odd) { uncut.push(units.text(odd.brick.width)) }
    near =
      [odd.brick.length, odd.brick.width].map(length => left_pier_wall(odd, length + 4 * Int(hair)))
    for wall in near + [copy odd] {
      survey = Survey(wall)
      lines = count_lines(survey, units)
      expect lines.all(line => line.piece.starts_with("Whole") == uncut.has(line.size))
      expect lines.sum(line => line.count) == survey.pieces.size
    }
  }
}
