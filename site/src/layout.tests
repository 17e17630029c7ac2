// What covers what, in small windows.
import test_tabs { BoundingBox, BrowserTab, css, wait }
import ./visit { open_page }

with test_tabs

fn is_within(inner: BoundingBox, outer: BoundingBox) -> Bool {
  outer.x <= inner.x
    and inner.x + inner.width <= outer.x + outer.width
    and outer.y <= inner.y
    and inner.y + inner.height <= outer.y + outer.height
}

// The card has all of its parts, is wholly in the window, and covers no button.
fn expect_clear_card(tab: BrowserTab, size: (Int, Int)) {
  card = tab.bounding_box(css("aside"))
  parts = tab.bounding_boxes(css("aside :is(h2, p, .rate > span, small, button)"))
  expect parts.size == 8 and parts.all(part => is_within(part, card))
  expect is_within(card, BoundingBox { x: 0, y: 0, width: F64(size.0), height: F64(size.1) })
  buttons = tab.bounding_boxes(css("nav button"))
  expect buttons.size == 5
  expect (size, buttons.count(button => button.overlaps(card))) == (size, 0)
}

test "a ride can be ended on a phone, either way up" {
  set_time_limit(10m)
  size = each((780, 280), (844, 290), (667, 280), (568, 280), (320, 568))
  tab = open_page(size: size, has_touch_screen: true)
  tab.tap("Ride with a ray")
  wait(600ms)
  expect_clear_card(tab, size)
  tab.tap("See the whole bay")
  wait(600ms)
  expect tab.is_visible("Ride with a ray") and not tab.is_visible("Next ray")
}
