// The keyboard shortcuts. The help dialog lists these same commands.
import widgets/shortcuts { Command }
import ./dragging
import ./editor
import ./history
import ./moving
import ./preferences
import ./saved
import ./span { Axis }

pub type PageKey = undo | redo | cancel_drag

// As a constant, this would stall the proof of app.stet's claim about New wall.
pub live page_commands: List<Command<PageKey>> = [
  Command { id: :undo, label: "Undo", keys: "mod+z" },
  Command { id: :redo, label: "Redo", keys: "mod+shift+z" },
  Command { id: :cancel_drag, label: "Cancel a drag", keys: "escape" },
]

pub fn run_page_key(key: PageKey) {
  match key {
    :undo => history.undo()
    :redo => history.redo()
    :cancel_drag => dragging.cancel()
  }
}

pub type OpeningKey =
  | step(Axis, direction: Int)
  | nudge(Axis, direction: Int)
  | inspect
  | pin
  | remove

// These work while an opening on the drawing has the focus.
pub const opening_commands: List<Command<OpeningKey>> = [
  Command { id: :step(:across, -1), label: "Next place to the left", keys: "left" },
  Command { id: :step(:across, 1), label: "Next place to the right", keys: "right" },
  Command { id: :step(:up, 1), label: "Next place up", keys: "up" },
  Command { id: :step(:up, -1), label: "Next place down", keys: "down" },
  Command { id: :nudge(:across, -1), label: "Nudge left", keys: "shift+left" },
  Command { id: :nudge(:across, 1), label: "Nudge right", keys: "shift+right" },
  Command { id: :nudge(:up, 1), label: "Nudge up", keys: "shift+up" },
  Command { id: :nudge(:up, -1), label: "Nudge down", keys: "shift+down" },
  Command { id: :inspect, label: "Go to its figures", keys: "enter" },
  Command { id: :pin, label: "Pin or unpin", keys: "p" },
  Command { id: :remove, label: "Remove", keys: "delete" },
]

pub fn run_opening_key(id: Int, key: OpeningKey) {
  opening = saved.wall.opening(id) else return

  // A door stands on the base.
  if opening.kind is :door and key is :step(:up, _) | :nudge(:up, _) { return }
  match key {
    :step(axis, direction) => {
      editor.apply(
        :place(id, moving.stepped(saved.wall, opening, axis, direction, preferences.units))
      )
    }
    :nudge(axis, direction) => {
      span = opening.rect.along(axis).shifted(direction * preferences.units.tape)
      editor.apply(:place(id, opening.rect.with_span(axis, span)))
    }
    // Tab would pass through the later openings on the way, and select each of them.
    :inspect => Window.focus("inspector")
    :pin => editor.apply(:pin(id, not opening.is_pinned))
    :remove => editor.apply(:remove(id))
  }
}
