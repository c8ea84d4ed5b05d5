import widgets/toasts
import ./editor
import ./wording

// A field for a length, which is sent on Enter or on leaving it. An entry that's refused gets a
// notice, and the field goes back to the length that's in use. `name` is the label in full.
pub view LengthField(
  label: Str,
  name: Str,
  length: Int,
  limits: (Int, Int),
  on.enter: Int,
  ...input,
) {
  fn enter(typed: Str) {
    entered = editor.units.read(typed)
      else return toasts.show(wording.explain_unreadable(typed, editor.units))
    if limits.0 <= entered <= limits.1 {
      on.enter(entered)
    } else {
      toasts.show(wording.explain_limits(name, limits, editor.units))
    }
  }

  <label>
    {label}
    <input
      aria-label={name}
      autocomplete="off"
      inputmode={if editor.units is :metric { "decimal" } else { "text" }}
      value={editor.units.figure(length)}
      on.change={enter(value)}
      ...
    />
  </label>
}
