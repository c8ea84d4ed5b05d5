// The particular walls that several files of tests share.
import ./helpers { rect, wall_with, with_all_pinned, with_broken_bond, with_sizes_kept }
import ./wall { Wall }

// The window's head is at 2105, in the bed over a row that ends at 2100. Both openings are pinned.
pub fn head_in_bed_wall() -> Wall {
  with_all_pinned(wall_with(4490, 2400, [rect(665, 0, 910, 2100), rect(2465, 900, 910, 1205)]))
}

// Only Window 3 works, and the nearest place that suits the door doesn't suit that window.
pub fn rival_openings_wall() -> Wall {
  wall_with(7300, 2550, [
    rect(550, 0, 932, 2100), rect(2482, 900, 910, 1200), rect(4042, 1050, 685, 1050),
    rect(5477, 1050, 685, 1050),
  ])
}

// The window's frame is 47.5 mm too narrow for the bond.
pub fn bought_frame_wall() -> Wall { wall_with(3205, 2400, [rect(665, 900, 1200, 1200)]) }

// The wall's length misses the bond, and its window is too near the end to work.
pub fn window_at_end_wall() -> Wall { wall_with(4000, 2400, [rect(3350, 900, 600, 1200)]) }

// The nearest place that works for Window 1 is 324 mm wider.
pub fn big_resize_wall() -> Wall {
  wall_with(6000, 2550, [rect(3850, 900, 1500, 1200), rect(2300, 0, 900, 2100)], bond: :english)
}

// Door 2's head is at 2100. Unless they're given other sills, the windows' are at 2175 and 2025.
pub fn uneven_heads_wall(first: Int = 975, third: Int = 975) -> Wall {
  places = [rect(665, first, 1135, 1200), rect(2240, 0, 910, 2100), rect(3590, third, 1135, 1050)]
  wall_with(5390, 2550, places)
}

// The window's left jamb is `pier` from the door's right one, and both would work by themselves.
pub fn pier_wall(pier: Int) -> Wall {
  places = [rect(665, 0, 910, 2100), rect(1575 + pier, 900, 910, 1200)]
  with_broken_bond(wall_with(3150 + pier, 2400, places))
}

// None of these three widths can be filled.
pub fn three_frames_wall(length: Int) -> Wall {
  places = [rect(700, 0, 932, 2100), rect(2450, 900, 1200, 1200), rect(4830, 900, 1770, 1200)]
  with_broken_bond(with_sizes_kept(wall_with(length, 2550, places)))
}
