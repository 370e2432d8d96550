// Keeps the swimmer with the keyboard's focus wholly in sight. A browser settles for a sliver of
// it, and knows nothing of what sticks to the window's edges.
import browser

// This takes in a swimmer's badges and rings.
const ring_room = 8.0

// If the window is too short, the caption stops sticking to make room, and then the stage too.
pub var is_caption_loose = false
pub var is_stage_loose = false

pub action follow_focus() {
  restart if running

  // This also runs when the focus leaves a swimmer, which is how both come to stick again.
  @is_caption_loose = false
  @is_stage_loose = false
  if await scroll_to_focus() { return }
  @is_caption_loose = true
  if await scroll_to_focus() { return }
  @is_stage_loose = true
  _ = await scroll_to_focus()
}

// Returns false if a swimmer has the focus and needs more room.
fn scroll_to_focus() -> Bool {
  await next_draw()
  swimmer = document.query_selector(":is(.token, .starter, .holder):focus-visible") else return true
  swimmer.scroll_into_view(block: :nearest, inline: :nearest)
  not swimmer.matches(".token") or scroll_clear(swimmer)
}

// Scrolls one of the diagram's swimmers to between the stage and whatever lies over the window's
// foot. Returns false if it doesn't fit there.
fn scroll_clear(token: Element) -> Bool {
  window.scroll_by(0, max(hidden_below(token), 0.0).ceil())
  window.scroll_by(0, -max(hidden_above(token), 0.0).ceil())
  hidden_below(token) <= 0.0
}

fn hidden_above(token: Element) -> F64 {
  edge = max(document.element("#stage").get_bounding_client_rect().bottom, 0.0)
  edge + ring_room - token.get_bounding_client_rect().top
}

fn hidden_below(token: Element) -> F64 {
  label = token.query_selector(".name") else panic("a swimmer has a name")
  name = label.get_bounding_client_rect()
  var edge = F64(document.document_element.client_height)
  for selector in ["#dossier", ".toast"] {
    cover = document.query_selector(selector)?.get_bounding_client_rect() else continue
    if cover.left < name.right + ring_room and name.left - ring_room < cover.right {
      edge = min(edge, cover.top)
    }
  }

  name.bottom - edge
}
