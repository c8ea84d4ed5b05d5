// The choices that aren't part of a wall. They're saved in the browser, and aren't steps to undo.
import json { Json }
import storage
import ./length { Units }

data Preferences { units: Units = :metric, snaps: Bool = true }
Preferences is Json

live slot = storage.slot("preferences", Preferences {})

pub live units = @slot.value.units
pub live snaps = @slot.value.snaps

pub fn use_units(units: Units) { @slot.change(it => it.units = units) }

pub fn use_snapping(snaps: Bool) { @slot.change(it => it.snaps = snaps) }
