// Decides whether Fit's button is enabled, without running Fit.
import ./setting_out { between_marks, marks_of, pinned_grid }
import ./span { Axis }
import ./survey { Survey }

// A pinned opening's edge can still be helped, if it's a loose opening that keeps it off the bond.
pub fn may_help(survey: Survey) -> Bool {
  may_mend_a_break(survey) or survey.misfits().any(opening => {
    not opening.is_pinned or Axis.all.any(axis => {
      (laid, unhindered) = (survey.layout.grid(axis), pinned_grid(survey.wall, axis))
      marks_of(survey.wall, axis, opening.rect)
        .any(mark => unhindered.meets(mark.at) and not laid.meets(mark.at))
    })
  })
}

// A stretch between pinned jambs that can't be filled needs one break, wherever that goes. So does
// a frame that keeps a width which can't be filled.
fn may_mend_a_break(survey: Survey) -> Bool {
  (wall, broken) = (survey.wall, survey.broken_bays())
  if broken.is_empty() { return false }
  frames = wall.openings
    .filter(it => it.keeps_size)
    .map(it => between_marks(wall, :across, it.rect.across))
  grid = pinned_grid(wall, :across)
  grid.bays().any(stretch => {
    inside = broken.filter(bay => bay.overlaps(stretch.span()))
    needed = if grid.is_broken(stretch) { 1 } else { 0 }
    inside.size > needed and inside.any(bay => not frames.has(bay))
  })
}
