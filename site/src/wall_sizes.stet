// Suggests a better length or height for the wall.
import ./grid { Grid }
import ./setting_out { pinned_grid }
import ./span { Axis }
import ./survey { Survey, count_broken_bays }

// Sizes on either side of the wall's own, if that's the cause of its cuts. Either the bond doesn't
// meet the wall's end, or meeting it leaves the joints too little slack to fit the openings.
// With broken bond, it's only a length that leaves fewer broken bays.
pub fn better_sizes(survey: Survey, axis: Axis) -> List<Int> {
  (wall, laid) = (survey.wall, survey.layout.grid(axis))
  if axis is :across and wall.breaks_bond() {
    return whole_step_ends(laid).filter(length => {
      wall.resized(axis, length) is some(other)
        and count_broken_bays(other) < survey.broken_bays().size
    })
  }

  grid = if laid.meets(laid.end) { pinned_grid(wall, axis) } else { laid }
  bay = grid.bays().last() else panic("a wall has a bay")
  if laid.meets(laid.end) {
    has_misfit =
      wall.openings.any(it => not it.is_pinned and survey.meets(it.rect, axis).has(false))
    is_strained = 4 * grid.stretch_of(bay).abs() > grid.spacing.reach(bay.steps()).size()
    if not (has_misfit and is_strained) { return [] }
  }

  whole_step_ends(grid).filter(size => wall.resized(axis, size) is not none)
}

// The ends on either side of the grid's own that would make its last bay a whole number of steps.
fn whole_step_ends(grid: Grid) -> List<Int> {
  bay = grid.bays().last() else panic("a wall has a bay")
  smaller = grid.end - (grid.end - bay.from.at) % grid.spacing.step
  [smaller, smaller + grid.spacing.step]
}
