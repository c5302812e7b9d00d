// The hall whose form is open, as it was when that was opened.
import ../rules/hall_draft { HallDraft }

pub var opened: HallDraft? = none

pub fn open(draft: HallDraft) { @opened = draft }

pub fn close() { @opened = none }
