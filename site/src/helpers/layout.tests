// Measuring whether things fit where they should.
import test_tabs { BoundingBox, BrowserTab, css }

// These lie on both sides of each size at which the layout changes.
pub const window_widths = [
  320, 360, 480, 640, 641, 720, 800, 860, 861, 920, 980, 1056, 1057, 1280, 1920,
]

pub const window_heights = [380, 559, 560, 1000]

// A hundredth of a pixel is allowed for rounding.
pub fn is_inside(inner: BoundingBox, outer: BoundingBox) -> Bool {
  inner.x >= outer.x - 0.01
    and inner.y >= outer.y - 0.01
    and inner.x + inner.width <= outer.x + outer.width + 0.01
    and inner.y + inner.height <= outer.y + outer.height + 0.01
}

// Whether all of the caption is in its box, and all of that box is on the stage.
pub fn shows_whole_caption(tab: BrowserTab) -> Bool {
  box = tab.bounding_box(css(".caption"))
  tab.bounding_boxes(css(".caption > *")).all(part => is_inside(part, box))
    and is_inside(box, tab.bounding_box(css(".stage")))
}

// Whether every row of the list, with all that's in it, is in view without scrolling.
pub fn shows_every_rider(tab: BrowserTab, width: Int, height: Int) -> Bool {
  window = BoundingBox { x: 0.0, y: 0.0, width: F64(width), height: F64(height) }
  (list, rows) = (tab.bounding_box(css(".riders ul")), tab.bounding_boxes(css(".riders ul > li")))
  parts = tab.bounding_boxes(css(".riders .portrait, .riders .chip, .riders .name b"))
  is_inside(list, window)
    and rows.all(row => is_inside(row, list))
    and parts.all(part => rows.any(row => is_inside(part, row)))
}
