// The questions that keep work from being lost by accident.
import router
import widgets/dialog

pub fn may_discard() -> Bool {
  question = "Discard the details that you haven't saved?"
  await dialog.confirm(question, accept: "Discard", decline: "Keep editing")
}

// Has the browser ask before the page is reloaded or closed, for as long as this is awaited.
pub fn hold_page() { await router.ask_before_leaving("Leave without saving?") }
