// Asking the player before something is done to the open attempt that can't be undone.
import widgets/dialog
import ./progress { Seen }
import ./showing

// A yes gives the attempt that it was asked about, as it stood then.
pub fn ask(title: Str, detail: Str, accept: Str, decline: Str) -> Seen? {
  claim if result is some(agreed) { dialog.confirm returned true and agreed == old progress.seen }
  claim if result is not none { showing.mode is :real }

  asked = copy progress.seen
  is_sure = await dialog.confirm(title, detail: detail, accept: accept, decline: decline)
  if not is_sure { return none }

  // The dialog keeps the player from opening a debrief, but the claim in app.stet that a debrief
  // saves nothing can't know that.
  if showing.mode is not :real { panic("only the real attempt is asked about") }
  asked
}
