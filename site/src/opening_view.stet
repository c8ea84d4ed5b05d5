// An opening on the elevation, with the parts by which it's dragged and resized.
//
// Each of those parts has an empty `on.pointermove`. That makes it follow the pointer even outside
// the drawing, and its moves bubble up to the handlers in gestures.stet.
import browser  // This makes `element` the browser's own, which typing.stet needs.
import widgets/shortcuts
import ./gestures { grab }
import ./joinery { Joinery, Outline }
import ./keys
import ./paper { Frame, Paper }
import ./selection
import ./typing
import ./wall { Opening }

pub view OpeningView(opening: Opening, paper: Paper) {
  var listener = shortcuts.Listener()
  live frame = paper.frame(opening.rect)
  live is_selected = selection.opening?.id == opening.id

  // The arrows would otherwise pan the drawing too.
  fn press(event: KeyEvent) {
    key = @listener.press(event, keys.opening_commands) else return
    event.stop_propagation()
    keys.run_opening_key(opening.id, key)
  }

  <g
    id="opening-{opening.id}"
    class="opening"
    class.pinned={opening.is_pinned}
    role="button"
    tabindex="0"
    aria-label={opening.name()}
    aria-pressed={@is_selected}
    on.keydown={press(event)}
    on.keydown.space.prevent={keys.run_opening_key(opening.id, :inspect)}
    on.mount={typing.send_before_press(element)}
    on.focus={selection.choose(opening.id)}
  >
    <g
      on.pointerdown={grab(
        opening,
        :both,
        if opening.kind is :door { :neither } else { :both },
        event,
      )}
      on.pointermove={}
    >
      <Joinery opening={opening} paper={paper}/>
      <Outline class="halo" frame={@frame}/>
      <Tag opening={opening} frame={@frame}/>
    </g>
    if @is_selected and not opening.is_pinned and not opening.keeps_size {
      <Handles opening={opening} frame={@frame}/>
    }
  </g>
}

// The opening's number, with a pin if it's pinned and a padlock if it keeps its size.
view Tag(opening: Opening, frame: Frame) {
  live half = if opening.is_pinned and opening.keeps_size { 25 } else { 18 }

  <g
    class="tag"
    transform="translate({frame.x + frame.width / 2.0} {frame.y + min(frame.height / 2.0, 24.0)})"
  >
    if opening.is_pinned or opening.keeps_size {
      <rect x={-@half} y="-9" width={2 * @half} height="18" rx="9"/>
      <text x={11 - @half} y="4">"{opening.id}"</text>
      if opening.is_pinned {
        <path class="pin" d="M{21 - @half} -5h7m-5.5 0v4l-2 3h8l-2 -3v-4m-2 7v4"/>
      }
      if opening.keeps_size {
        <path
          class="padlock"
          role="img"
          aria-label="Keeps its size"
          d="M{@half - 15} -1h8v6h-8zm2 0v-2.5a2 2 0 0 1 4 0v2.5"
        />
      }
    } else {
      <circle r="9"/>
      <text y="4">"{opening.id}"</text>
    }
  </g>
}

view Handles(opening: Opening, frame: Frame) {
  live x = frame.x + frame.width / 2.0
  live y = frame.y + frame.height / 2.0

  <Handle class="left" x={frame.x} y={@y} on.pointerdown={grab(opening, :near, :neither, event)}/>
  <Handle
    class="right"
    x={frame.x + frame.width}
    y={@y}
    on.pointerdown={grab(opening, :far, :neither, event)}
  />
  <Handle class="head" x={@x} y={frame.y} on.pointerdown={grab(opening, :neither, :far, event)}/>
  if opening.kind is :window {
    <Handle
      class="sill"
      x={@x}
      y={frame.y + frame.height}
      on.pointerdown={grab(opening, :neither, :near, event)}
    />
  }
}

view Handle(x: F64, y: F64, ...circle) {
  <circle class="handle" cx={x} cy={y} r="5" on.pointermove={} .../>
}
