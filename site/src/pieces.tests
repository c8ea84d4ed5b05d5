import ./helpers { plain_wall, rect, standard_brick, wall_with, with_broken_bond }
import ./layout { lay_wall }
import ./length { mm }
import ./masonry { Brick }
import ./sample_walls { bought_frame_wall }

// The size of each pile, in the order of the table of cuts.
fn piles(wall: Wall) -> List<Size> {
  pieces = pieces_of(wall, lay_wall(wall))
  Cut.all.map(cut => pile(pieces, cut).size)
}

test "a plain wall has two halves in every other row" {
  expect piles(plain_wall(890, 600)) == [4 * 4 + 4 * 3, 0, 8, 0, 0, 0, 0]
}

test "headers are whole bricks, unless they're the wrong width for the joints" {
  var wall = plain_wall(890, 600, bond: :english)
  expect piles(wall) == [16, 4 * 5, 0, 8, 0, 0, 0]
  wall.apply(:use_brick(Brick { ..standard_brick, width: 90 * mm }))
  expect piles(wall) == [16, 0, 4 * 5, 8, 0, 0, 0]
}

test "a sill that's off the gauge cuts the bricks under it" {
  wall = wall_with(1340, 900, [rect(440, 200, 460, 400)], bond: :stack)
  expect piles(wall) == [12 * 6 - 6 * 2, 0, 0, 0, 0, 0, 2]
}

test "a top row that's too low is all cut" {
  expect piles(plain_wall(890, 650, bond: :stack)) == [32, 0, 0, 0, 0, 0, 4]
}

test "the order allows a brick for two halves, and some spares" {
  counted = Tally { whole: 90, cut: 15, awkward: 4, halves: 7 }
  expect counted.bricks_used() == 90 + 4 + 8
  expect counted.bricks_to_order() == 108
}

test "the cuts in a broken bay have their own pile, unless they're split" {
  var wall = with_broken_bond(bought_frame_wall())
  expect piles(wall) == [328, 0, 48, 0, 24, 0, 0]

  // This sill splits the pair in row 20. There are 19 rows under that, and 4 over the head.
  wall.apply(:place(1, rect(665, 1460, 1200, 640)))
  pieces = pieces_of(wall, lay_wall(wall))
  expect pile(pieces, :to_height).count(piece => piece.rect.across.size() == 765 * mm / 4) == 2
  expect pile(pieces, :broken_bond).size == 10 + 2 * 9 + 2 + 2 * 2
}

// The narrow window's left jamb is too near the wide one's to be met, and falls in the first cut.
test "a broken bay's brick that's cut again at a jamb is awkward" {
  wall =
    with_broken_bond(wall_with(2140, 2400, [rect(665, 1200, 360, 900), rect(700, 300, 325, 300)]))
  pieces = pieces_of(wall, lay_wall(wall))
  beside = pieces.filter(piece => 300 * mm < piece.rect.up.from < 600 * mm)
  expect beside.all(piece => piece.cut is not :broken_bond) and beside.any(it => it.cut.is_awkward)
  expect pieces.any(piece => piece.cut is :broken_bond)
}
