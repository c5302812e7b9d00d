// The earlier and later versions of the diary that Undo and Redo can bring back.
import extra/undo
import ../rules/diary { Diary }

pub type Direction = back | forward

var versions = undo.History<Diary>.new(max_steps: 50)

pub live can_undo = @versions.can_undo()
pub live can_redo = @versions.can_redo()

pub fn record(take before: Diary) { @versions.record(before) }

pub fn clear() { @versions.clear() }

// Swaps `version` for the next one in that direction, if there is one.
pub fn step(direction: Direction, edit version: Diary) -> ignorable Bool {
  match direction {
    :back => @versions.undo(edit version)
    :forward => @versions.redo(edit version)
  }
}
