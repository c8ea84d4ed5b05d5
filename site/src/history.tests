import json
import random
import test_tabs { BrowserTab, css, open_tab }
import ./drawing { drawn_opening }
import ./examples { Example, cottage }
import ./helpers { rect, wall_with }
import ./page_steps { choose_new_wall, enter, open_wall }
import ./page_text { is_asking, saved_wall, shown_units }
import ./sample_walls { head_in_bed_wall }
import ./wall { Opening }

with test_tabs

test "changes can be undone and redone, and outlast a reload" {
  tab = open_tab("/")
  enter(tab, "Wall height", "3000")
  tab.click("Undo")
  expect tab.value("Wall height") == "2550" and tab.is_disabled("Undo")
  tab.click("Redo")
  tab.reload()
  expect tab.value("Wall height") == "3000"
}

test "another tab's change shows here, and can't be undone from here" {
  (first, second) = (open_tab("/"), open_tab("/"))
  enter(first, "Wall height", "3000")
  enter(second, "Wall length", "7000")
  expect first.value("Wall length") == "7000" and first.value("Wall height") == "3000"
  expect first.is_disabled("Undo")
}

// Window 3's left jamb, and whether it's pinned.
fn window(tab: BrowserTab) -> (Int, Bool) {
  (drawn_opening(tab, 3)[0], tab.count(css("#opening-3.pinned")) == 1)
}

test "Undo and Redo take a pin out before they move its window" {
  tab = open_tab("/")
  enter(tab, "From left", "3700")
  tab.click("Pin")
  tab.click("Pinned")
  enter(tab, "From left", "3800")
  tab.click("Pin")
  states = [(3615, false), (3700, false), (3700, true), (3700, false), (3800, false), (3800, true)]
  for i in reverse 0..5 {
    tab.click("Undo")
    expect window(tab) == states[i]
  }

  for i in 1..=5 {
    tab.click("Redo")
    expect window(tab) == states[i]
  }
}

test "Redo can't move a window that has been pinned since the Undo" {
  tab = open_tab("/")
  enter(tab, "From left", "3700")
  tab.click("Undo")
  tab.click("Pin")
  tab.press("ctrl+shift+z")
  expect window(tab) == (3615, true) and tab.is_disabled("Redo")
}

test "Undo of a new wall brings back the old one's pins, and Redo the new one's" {
  tab = open_tab("/")
  tab.click("Pin")
  choose_new_wall(tab, "Town house")
  tab.click("Replace the wall")
  town_house = saved_wall(tab)
  tab.click("Undo")
  expect window(tab) == (3615, true) and drawn_opening(tab, 2) == [2240, 0, 910, 2100]
  tab.click("Redo")
  expect saved_wall(tab) == town_house and tab.count(css(".opening.pinned")) == 1
}

// The weights make most sessions go back and forth over a few pins and moves.
table Step  | weight: F64 {
  pin       | 5.0
  nudge     | 4.0
  remove    | 1.0
  add       | 1.0
  fit       | 1.0
  undo      | 7.0
  redo      | 5.0
  new_wall  | 0.5
  other_tab | 0.5
}

// Small, since it's redrawn at every step. Its first window is off the bond.
fn small_wall() -> Wall {
  wall_with(3140, 900, [rect(240, 300, 460, 450), rect(1115, 300, 460, 450)])
}

// `chosen` is the opening that a key is pressed on, if the wall has any.
fn take_step(tab: BrowserTab, step: Step, chosen: Opening?) {
  match step {
    :pin => press_on(tab, chosen, "p")
    :nudge => press_on(tab, chosen, "shift+right")
    :remove => press_on(tab, chosen, "delete")
    :add => tab.click("Add a window")
    :fit => if tab.is_enabled("Fit to the bricks") { tab.click("Fit to the bricks") }
    :undo => tab.press_in("Help", "ctrl+z")
    :redo => tab.press_in("Help", "ctrl+shift+z")
    :new_wall => {
      choose_new_wall(tab, "Blank, in this brick")
      tab.click("Replace the wall")
    }
    :other_tab => {
      other = open_tab("/")
      press_on(other, chosen, "p")
      other.close()
    }
  }
}

fn press_on(tab: BrowserTab, chosen: Opening?, key: Str) {
  if chosen is some(opening) { tab.press_in(css("#opening-{opening.id}"), key) }
}

// The model is a list of walls, each with whether New wall made it, and a place in that list.
test "Undo and Redo agree with a plain list, and only a new wall disturbs a pin" {
  set_time_limit(120s)
  var rng = random.new(each(0..4))
  tab = open_wall(small_wall())
  var walls: List<(Wall, Bool)> = [(small_wall(), false)], at = 0
  for _ in 0..50 {
    before = copy walls[at].0
    step = Step.all[rng.weighted(Step.all.map(it => it.weight)) else panic("steps have weight")]
    take_step(tab, step, rng.choice(before.openings))
    after = saved_wall(tab) else panic("a wall is saved")
    var is_swap = false
    match step {
      :undo => if at > 0 { (is_swap, at) = (walls[at].1, at - 1) }
      :redo => if at + 1 < walls.size { (is_swap, at) = (walls[at + 1].1, at + 1) }
      :other_tab => if after != before { (walls, at) = ([(after, false)], 0) }
      else => if after != before {
        is_swap = step is :new_wall
        walls.truncate(at + 1)
        walls.push((after, is_swap))
        at += 1
      }
    }

    expect after == walls[at].0
    expect tab.is_enabled("Undo") == (at > 0) and tab.is_enabled("Redo") == (at + 1 < walls.size)
    expect tab.count(css(".opening.pinned")) == after.openings.count(it => it.is_pinned)
    for pinned in before.openings.filter(it => it.is_pinned and not is_swap) {
      expect after.openings.any(it => it.id == pinned.id and it.rect == pinned.rect)
    }
  }
}

// One step of the model below. `units` is what New wall changed them from and to, if it did.
data Done { before: Wall, after: Wall, units: (Units, Units)? }

test "Undo and Redo change the units just where New wall did" {
  set_time_limit(120s)
  var rng = random.new(each(0..4))
  tab = open_wall(cottage())
  var shown = cottage(), in_use = Units.metric, done = List<Done>(), undone = List<Done>()
  for _ in 0..40 {
    var next = copy shown, change: (Units, Units)? = none
    match rng.below(10) {
      0 | 1 => {
        in_use = if in_use is :metric { :imperial } else { :metric }
        tab.click(in_use.label)
      }
      2 | 3 | 4 => {
        tab.press_in("Help", "ctrl+z")
        if done.pop() is some(step) {
          (shown, next, in_use) = (step.before, step.before, step.units?.0 else in_use)
          undone.push(step)
        }
      }
      5 | 6 => {
        tab.press_in("Help", "ctrl+shift+z")
        if undone.pop() is some(step) {
          (shown, next, in_use) = (step.after, step.after, step.units?.1 else in_use)
          done.push(step)
        }
      }
      7 => {
        tab.click("Flemish")
        next.apply(:use_bond(:flemish))
      }
      else => {
        example = [Example.blank, Example.cottage, Example.garage][rng.below(3)]
        choose_new_wall(tab, example.label)
        if is_asking(tab) { tab.click("Replace the wall") }
        next = example.wall(shown)
        if example.units is some(to) and to != in_use { (change, in_use) = ((in_use, to), to) }
      }
    }

    if next != shown or change is not none {
      done.push(Done { before: shown, after: next, units: change })
      (shown, undone) = (next, [])
    }

    expect saved_wall(tab) == shown and shown_units(tab) == in_use.label
    expect tab.is_disabled("Undo") == done.is_empty()
      and tab.is_disabled("Redo") == undone.is_empty()
  }
}

test "an Undo that's refused for another tab's change leaves the units alone" {
  tab = open_tab("/")
  choose_new_wall(tab, "Garage, in inches")
  tab.store(:local, "wall", json.encode(head_in_bed_wall()), is_heard: false)
  tab.click("Undo")
  expect saved_wall(tab) == head_in_bed_wall() and shown_units(tab) == "inches"
}
