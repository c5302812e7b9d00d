// The questions that keep work from being lost by accident.
import router
import widgets/dialog

pub fn may_discard() -> Bool {
  question = "Discard the details that you haven't saved?"
  await dialog.confirm(question, accept: "Discard", decline: "Keep editing")
}

// A form saves all of its fields, so it would undo whatever has been saved since it was opened.
pub fn may_replace(name: Str) -> Bool {
  await dialog.confirm(
    "“{name}” has been changed since you opened it.",
    detail: "Saving replaces that version with the one in this form.",
    accept: "Replace it",
    decline: "Keep editing",
    is_destructive: true,
  )
}

// Has the browser ask before the page is reloaded or closed, for as long as this is awaited.
pub fn hold_page() { await router.ask_before_leaving("Leave without saving?") }
