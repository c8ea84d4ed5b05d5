import ./helpers { rect, wall_with }

fn door_and_window_wall() -> Wall {
  wall_with(4000, 2400, [rect(500, 0, 900, 2100), rect(2000, 900, 1200, 1200)])
}

test "a pinned opening can't be moved, resized or removed until it's unpinned" {
  var wall = door_and_window_wall()
  wall.apply(:pin(2, true))
  expect wall.apply(:place(2, rect(2001, 900, 1200, 1200))) fails :pinned(_)
  expect wall.apply(:place(2, rect(2000, 900, 1200, 1000))) fails :pinned(_)
  expect wall.apply(:remove(2)) fails :pinned(_)
  wall.apply(:pin(2, false))
  wall.apply(:place(2, rect(2001, 900, 1200, 1200)))
  wall.apply(:remove(1))
  expect wall.openings == [Opening { id: 2, kind: :window, rect: rect(2001, 900, 1200, 1200) }]
}

test "another version of the wall is adopted, unless it disturbs a pinned opening" {
  var wall = door_and_window_wall()
  wall.apply(:pin(2, true))
  for change in [Change.place(2, rect(2000, 900, 1200, 1000)), :remove(2)] {
    var version = door_and_window_wall()
    version.apply(change)
    expect wall.adopt(version) fails :pinned(Opening { id: 2, .. })
  }

  var version = door_and_window_wall()
  version.apply(:remove(1))
  wall.adopt(version)
  expect wall == version
}

test "an opening that keeps its size can be moved or removed, but not resized" {
  var wall = door_and_window_wall()
  wall.apply(:keep_size(2, true))
  expect wall.apply(:place(2, rect(2000, 900, 1201, 1200))) fails :keeps_size(_)
  expect wall.apply(:place(2, rect(2000, 901, 1200, 1199))) fails :keeps_size(_)
  wall.apply(:place(2, rect(2100, 800, 1200, 1200)))
  wall.apply(:place(1, rect(500, 0, 910, 2100)))
  expect wall.openings.map(opening => opening.keeps_size) == [false, true]
  wall.apply(:remove(2))
}

test "Keep size goes on and off while an opening is pinned" {
  var wall = door_and_window_wall()
  wall.apply(:pin(2, true))
  for keeps_size in [true, false] {
    wall.apply(:keep_size(2, keeps_size))
    expect wall.openings[1]
      == Opening { ..door_and_window_wall().openings[1], is_pinned: true, keeps_size }
  }
}

test "another version of the wall isn't adopted if it resizes an opening that keeps its size" {
  var wall = door_and_window_wall(), version = door_and_window_wall()
  wall.apply(:keep_size(2, true))
  version.apply(:place(2, rect(2000, 900, 1200, 1000)))
  expect wall.adopt(version) fails :keeps_size(Opening { id: 2, .. })
  version.apply(:place(2, rect(2100, 800, 1200, 1200)))
  wall.adopt(version)
  expect wall == version
}

test "openings keep 50 mm from each other and from the ends" {
  var wall = door_and_window_wall()
  expect wall.apply(:place(2, rect(1449, 900, 1200, 1200))) fails :too_close(Opening { id: 1, .. })
  wall.apply(:place(2, rect(1450, 900, 1200, 1200)))
  expect wall.apply(:place(2, rect(2751, 900, 1200, 1200))) fails :outside
  wall.apply(:place(2, rect(2750, 1200, 1200, 1200)))
  expect wall.apply(:place(2, rect(2750, 1201, 1200, 1200))) fails :outside
  expect wall.apply(:place(1, rect(49, 0, 900, 2100))) fails :outside
}

test "one window can be above another" {
  var wall = door_and_window_wall()
  expect wall.apply(:add(:window, rect(2000, 551, 600, 300))) fails :too_close(_)
  wall.apply(:add(:window, rect(2000, 550, 600, 300)))
  expect wall.openings.map(opening => opening.name()) == ["Door 1", "Window 2", "Window 3"]
}

test "a door stands on the base, and no opening is tiny" {
  var wall = door_and_window_wall()
  expect wall.apply(:place(1, rect(500, 75, 900, 2100))) fails :misshapen
  expect wall.apply(:place(2, rect(2000, 900, 299, 1200))) fails :misshapen
  expect wall.apply(:remove(3)) fails :no_such_opening
}

test "the wall can't shrink past an opening" {
  var wall = door_and_window_wall()
  expect wall.apply(:resize(3249 * mm, 2400 * mm)) fails :would_lose(Opening { id: 2, .. })
  expect wall.apply(:resize(4000 * mm, 2099 * mm)) fails :would_lose(Opening { id: 1, .. })
  wall.apply(:resize(3250 * mm, 2100 * mm))
}

test "a saved wall reads back, unless it breaks the rules" {
  saved = json.encode(door_and_window_wall())
  expect json.try_decode<Wall>(saved) == door_and_window_wall()
  expect json.try_decode<Wall>(saved.replace("{4000 * mm}", "{3000 * mm}")) is none
}
