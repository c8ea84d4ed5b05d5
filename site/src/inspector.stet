// The selected opening's figures, and the places that are suggested for it.
import icons { Icon }
import ./editor
import ./length_field { LengthField }
import ./preferences
import ./saved
import ./selection
import ./span { Axis, Span }
import ./stuck { stuck_axes, unworkable_axes }
import ./wall { Change, Opening, least_opening }
import ./wording

pub view Inspector() {
  <section id="inspector" class="inspector" aria-label="Selected opening" tabindex="-1">
    if selection.opening is some(opening) {
      <Figures key={opening.id} opening={opening}/>
      <Suggestions opening={opening}/>
    } else {
      <p class="hint">
        "This wall has no openings. Add a window or a door, and drag it into place."
      </p>
    }
  </section>
}

// These buttons mean something else once they've been pressed, so a double click counts as one.
fn apply_once(change: Change, event: PointerEvent) {
  if event.click_count <= 1 { editor.apply(change) }
}

view Figures(opening: Opening) {
  <div class="part">
    <header>
      <h2>{opening.name()}</h2>
      <button
        class="small"
        aria-pressed={opening.is_pinned}
        on.click={editor.apply(:pin(opening.id, not opening.is_pinned))}
      >
        <Icon name={icons.pin}/>
        if opening.is_pinned { "Pinned" } else { "Pin" }
      </button>
      <button
        class="small"
        aria-pressed={opening.keeps_size}
        on.click={editor.apply(:keep_size(opening.id, not opening.keeps_size))}
      >
        <Icon name={icons.lock}/>
        "Keep size"
      </button>
      <button
        class="small ghost"
        disabled={opening.is_pinned}
        on.click={apply_once(:remove(opening.id), event)}
      >
        <Icon name={icons.trash}/>
        "Remove"
      </button>
    </header>
    <div class="fields">
      <SpanFields
        opening={opening}
        axis={:across}
        start="From left"
        size="Width"
        most={saved.wall.length}
      />
      <SpanFields opening={opening} axis={:up} start="Sill" size="Height" most={saved.wall.height}/>
    </div>
    <LevelHeads opening={opening}/>
  </div>
}

view LevelHeads(opening: Opening) {
  fn press() {
    editor.level_heads(opening.id)

    // A button that's disabled can't keep the focus.
    if not selection.can_level { Window.focus("leveling") }
  }

  <div id="leveling" class="leveling" tabindex="-1">
    <button class="small" disabled={not selection.can_level} on.click={press()}>
      <Icon name={icons.align_start_horizontal}/>
      "Level heads"
    </button>
    <p class="hint">
      "Brings this story's heads to "
      <span>"{preferences.units.text(opening.rect.up.to)}."</span>
    </p>
  </div>
}

// A typed figure is never snapped, since it may have come from the architect.
view SpanFields(opening: Opening, axis: Axis, start: Str, size: Str, most: Int) {
  live span = opening.rect.along(axis)

  fn place(span: Span) {
    editor.apply(:place(opening.id, opening.rect.with_span(axis, span)))
  }

  if axis is :across or opening.kind is :window {
    <LengthField
      label={start}
      name={start}
      length={@span.from}
      limits={(0, most)}
      disabled={opening.is_pinned}
      on.enter={place(@span.shifted(value - @span.from))}
    />
  }
  <LengthField
    label={size}
    name={size}
    length={@span.size()}
    limits={(least_opening, most)}
    disabled={opening.is_pinned or opening.keeps_size}
    on.enter={place(Span { ..@span, to: @span.from + value })}
  />
}

view Suggestions(opening: Opening) {
  live fits = editor.survey.fits(opening.rect)
  live wall = editor.survey.wall
  live unworkable = wording.warn_of_size(unworkable_axes(@wall, opening, preferences.units))
  live is_stuck = stuck_axes(@wall, opening, @wall.rects_besides(opening.id), preferences.units)
    .any(axis => editor.survey.meets(opening.rect, axis).has(false))
  live breaks = wording.breaks_round(editor.survey, opening.rect)
  live has_suggestions = not selection.suggestions.is_empty()
  live introduction: Str = match (@fits, @has_suggestions) {
    (true, true) if @breaks is none => "So would these:"
    (true, true) => "These would work too:"
    (false, true) if @is_stuck => "These would help:"
    (false, true) => "These would work:"
    (false, false) if @unworkable is none => "No place nearby works with these joints."
    (_, false) => ""
  }

  <div class="part">
    <p class="diagnosis">
      <strong class.good={@fits}>{wording.diagnose(editor.survey, opening.rect)}</strong>
      " "
      if @breaks is some(text) { "{text} " }
      if @unworkable is some(text) { <strong class="warning">{text}</strong> " " }
      if opening.is_pinned { "It's pinned, so it never moves." } else { {@introduction} }
    </p>
    if not opening.is_pinned {
      <div class="suggestions" role="group" aria-label="Suggestions">
        // A press sends any figure that's being typed, so the list can change before it's let go.
        // Each button keeps to its own place and notes, and goes if any of them changes.
        for i, suggestion in selection.suggestions key suggestion {
          <button
            class.best={i == 0 and not @fits}
            on.click={apply_once(:place(opening.id, suggestion.place), event)}
            on.pointerenter={selection.show_preview(i)}
            on.pointerleave={selection.show_preview(none)}
            on.focus={selection.show_preview(i)}
            on.blur={selection.show_preview(none)}
          >
            <strong>
              {wording.describe_move(opening.rect, suggestion.place, preferences.units)}
            </strong>
            <small>"{preferences.units.text(suggestion.place.across.from)} from left"</small>
            if suggestion.broken_bays is some(count) {
              <span class="leaves">{wording.describe_broken_bays_left(count)}</span>
            }
            if wording.warn_of_spoiling(suggestion.spoils) is some(text) {
              <span class="warning">{text}</span>
            }
          </button>
        }
      </div>
    }
  </div>
}
