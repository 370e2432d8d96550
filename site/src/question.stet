// Asking the player before something is done to the open attempt that can't be undone.
import widgets/dialog
import ./progress { Seen }

// A yes gives the attempt that it was asked about, as it stood then.
pub fn ask(title: Str, detail: Str, accept: Str, decline: Str) -> Seen? {
  claim if result is some(agreed) { dialog.confirm returned true and agreed == old progress.seen }

  asked = copy progress.seen
  is_sure = await dialog.confirm(title, detail: detail, accept: accept, decline: decline)
  if is_sure { asked } else { none }
}
