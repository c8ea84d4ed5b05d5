import widgets/toasts
import ./preferences
import ./wording

// A field for a length, which is sent on Enter or on leaving it. An entry that's refused gets a
// notice, and the field goes back to the length that's in use. `name` is the label in full.
pub view LengthField(
  label: Str,
  name: Str,
  length: Int,
  limits: (Int, Int),
  on.enter: Int,
  ...input,
) {
  fn enter(typed: Str) {
    entered = preferences.units.read(typed)
      else return toasts.show(wording.explain_unreadable(typed, preferences.units))
    if limits.0 <= entered <= limits.1 {
      on.enter(entered)
    } else {
      toasts.show(wording.explain_limits(name, limits, preferences.units))
    }
  }

  <label>
    {label}
    <input
      aria-label={name}
      autocomplete="off"
      inputmode={if preferences.units is :metric { "decimal" } else { "text" }}
      value={preferences.units.figure(length)}
      on.change={enter(value)}
      ...
    />
  </label>
}
