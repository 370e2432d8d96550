// The sizes of window that the page is tried in, and what it takes to be in sight in one.
import test_tabs { BoundingBox, BrowserTab, css }
import ../planting { open_after }
import ../rules/game { Move }

pub type WindowSize = (Int, Int)

// The first five are the shortest window of each of the page's layouts.
pub fn each_window() -> WindowSize {
  each(
    (320, 256),
    (640, 256),
    (940, 256),
    (320, 600),
    (640, 600),
    (320, 568),
    (320, 640),
    (390, 800),
    (568, 320),
    (800, 700),
    (1280, 500),
  )
}

// Opens The Narrows after these moves, with nothing in motion.
pub fn open_in(window: WindowSize, moves: [Move]) -> BrowserTab {
  tab = open_after(:narrows, moves)
  tab.set_reduced_motion(true)
  tab.resize(window.0, window.1)
  tab
}

pub fn box_of(window: WindowSize) -> BoundingBox {
  BoundingBox { x: 0.0, y: 0.0, width: F64(window.0), height: F64(window.1) }
}

fn is_between_sides(box: BoundingBox, frame: BoundingBox) -> Bool {
  frame.x <= box.x and box.x + box.width <= frame.x + frame.width
}

pub fn is_inside(box: BoundingBox, frame: BoundingBox) -> Bool {
  is_between_sides(box, frame) and frame.y <= box.y and box.y + box.height <= frame.y + frame.height
}

// Whether all that matches is wholly in the window, on a page that doesn't scroll sideways.
pub fn is_in_sight(tab: BrowserTab, target: Str, window: WindowSize) -> Bool {
  tab.bounding_boxes(target).all(box => is_inside(box, box_of(window)))
    and not tab.overflows_horizontally(css("html"))
}

// The same for something that the player may have to scroll up or down to.
pub fn is_across(tab: BrowserTab, target: Str, window: WindowSize) -> Bool {
  is_between_sides(tab.bounding_box(target), box_of(window))
    and not tab.overflows_horizontally(css("html"))
}
