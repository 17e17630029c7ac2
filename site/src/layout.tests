// What fits where, and what covers what, in windows of all sizes.
import test_tabs { BoundingBox, BrowserTab, css, wait }
import ./engine
import ./helpers { Approach, aspect, counts_on, each_count, open_page, ride_with, set, use_button }
import ./settings { Settings }

with test_tabs

fn is_within(inner: BoundingBox, outer: BoundingBox) -> Bool {
  outer.x <= inner.x
    and inner.x + inner.width <= outer.x + outer.width
    and outer.y <= inner.y
    and inner.y + inner.height <= outer.y + outer.height
}

// The card has all of its parts, is wholly in the window, and covers no button.
fn expect_clear_card(tab: BrowserTab, size: (Int, Int)) {
  card = tab.bounding_box(css("aside"))
  parts = tab.bounding_boxes(css("aside :is(h2, p, .rate > span, small, button)"))
  expect parts.size == 8 and parts.all(part => is_within(part, card))
  expect is_within(card, BoundingBox { x: 0, y: 0, width: F64(size.0), height: F64(size.1) })
  buttons = tab.bounding_boxes(css("nav button"))
  expect buttons.size == 5
  expect (size, buttons.count(button => button.overlaps(card))) == (size, 0)
}

test "a ride can be ended on a phone, either way up" {
  set_time_limit(10m)
  size = each((780, 280), (844, 290), (667, 280), (568, 280), (320, 568))
  tab = open_page(size: size, has_touch_screen: true)
  tab.tap("Ride with a ray")
  wait(600ms)
  expect_clear_card(tab, size)
  tab.tap("See the whole bay")
  wait(600ms)
  expect tab.is_visible("Ride with a ray") and not tab.is_visible("Next ray")
}

// Windows from 568 by 280 and from 320 by 568 up, closely spaced where the layout changes.
fn small_windows() -> List<(Int, Int)> {
  widths = [320, 360, 414, 480, 567, 568, 576, 625, 640, 667, 700, 740, 780, 1280]
  heights = List.filled_by(19, k => 280 + k * 16 + k % 2) + [600, 640, 800]
  widths
    .flat_map(width => heights.map(height => (width, height)))
    .filter(((width, height)) => width >= 568 or height >= 568)
}

// Pauses the bay, and rides with a ray that has the longest kind of story.
fn ride_with_a_hungry_ray(tab: BrowserTab) {
  var twin = engine.start(aspect, Settings {})
  for _ in 0..120 {
    wait(1s)
    _ = engine.advance(edit twin, 30, aspect, Settings {})
    stories = List.filled_by(44, id => engine.portrait_of(twin, id).story())
    id = stories.find_where(story => story.size >= "Last in a chain of 10, and going hungry".size)
      else continue
    tab.press("p")
    ride_with(tab, id)
    expect tab.is_visible(stories[id])
    return
  }

  panic("no ray went hungry")
}

test "the card covers no button in any window, even with its longest story" {
  set_time_limit(10m)
  tab = open_page(has_touch_screen: each(true, false))
  ride_with_a_hungry_ray(tab)
  for size in small_windows() {
    tab.resize(size.0, size.1)
    expect_clear_card(tab, size)
  }
}

test "the panel fits a phone either way up, and covers less than half of it" {
  set_time_limit(10m)
  tab = open_page()
  tab.press("s")

  // It's at its tallest while it says that it's waiting.
  if each(false, true) {
    set(tab, "Rays", "42")
    wait(3s)
    tab.press("p")
    expect tab.is_visible("Waiting for a ray to peel away.")
  }

  for (width, height) in [(360, 640), (320, 568), (640, 360)] {
    tab.resize(width, height)
    box = tab.bounding_box(css(".setup"))
    expect box.x + box.width < F64(width) and box.y + box.height < F64(height)
    expect box.width * box.height < F64(width * height / 2)
    expect not tab.overflows_horizontally(css(".setup"))
  }
}

test "on a phone the panel takes the card's place, and the ride goes on" {
  set_time_limit(10m)
  tab = open_page(size: (360, 640), has_touch_screen: true)
  tab.tap("Ride with a ray")
  wait(600ms)
  tab.tap("Settings")
  expect not tab.is_visible("Bahari") and tab.is_visible("See the whole bay")
  for (width, shows_card) in [(624, false), (625, true), (360, false)] {
    tab.resize(width, 640)
    expect tab.is_visible("Bahari") == shows_card
  }

  tab.tap("Close")
  expect tab.is_visible("Bahari")
}

fn is_caption_clear_of_panel(tab: BrowserTab) -> Bool {
  panel = tab.bounding_box(css(".setup"))
  lines = css("header :is(h1, p)")
  not tab.is_visible(lines) or tab.bounding_boxes(lines).all(line => not line.overlaps(panel))
}

fn shows_whole_caption(tab: BrowserTab) -> Bool {
  tab.is_visible("Manta Ribbons")
    and tab.texts(css("header p")).size == 2
    and counts_on(tab).size == 4
}

test "the Settings panel cuts off no word of the caption, even while it's waiting" {
  set_time_limit(10m)
  tab = open_page(address: "/?rays=12&chain=4&shark=off", size: (640, 360))
  wait(21s)
  tab.click("Settings")
  expect is_caption_clear_of_panel(tab)
  set(tab, "Rays", "10")
  wait(2s)
  expect tab.is_visible("Waiting for a ray to peel away.") and is_caption_clear_of_panel(tab)
  tab.click("Close")
  expect shows_whole_caption(tab)
}

// The panel is at its tallest while it says that it's waiting.
test "in any window the caption is clear of the panel or hidden, and no button moves" {
  set_time_limit(10m)
  tab = open_page(has_touch_screen: each(true, false))
  tab.press("s")
  set(tab, "Rays", "42")
  wait(3s)
  expect tab.is_visible("Waiting for a ray to peel away.")
  for size in small_windows() + [(280, 600), (280, 650), (576, 440), (800, 450)] {
    tab.resize(size.0, size.1)
    expect (size, is_caption_clear_of_panel(tab)) == (size, true)
    if size.0 >= 320 and size.1 >= 600 { expect shows_whole_caption(tab) }
  }

  tab.resize(640, 360)
  buttons = tab.bounding_boxes(css("nav button"))
  tab.click("Close")
  expect tab.bounding_boxes(css("nav button")) == buttons
}

// A dot is drawn by the style sheet, so it only shows here as a count that's wider than its words.
test "the counts have no dots in a window where they wrap" {
  set_time_limit(10m)
  tab = open_page()
  tab.click("Pause")
  wait(1s)
  dotted = tab.bounding_boxes(each_count())
  var has_wrapped = false
  for width in [280, 320, 360, 414, 575, 576, 640] {
    tab.resize(width, 640)
    boxes = tab.bounding_boxes(each_count())
    expect boxes.all(box => box.x + box.width < F64(width))
    if boxes.any(box => box.y != boxes[0].y) {
      has_wrapped = true
      for k in 1..4 { expect boxes[k].width < dotted[k].width - 5.0 }
    }
  }

  expect has_wrapped
}

fn shows_heading_of_help(tab: BrowserTab) -> Bool {
  (help, heading) = (tab.bounding_box(css("dialog")), tab.bounding_box(css("dialog h2")))
  0.0 <= help.y <= heading.y and heading.y + heading.height <= help.y + help.height
}

test "the help opens at its heading" {
  set_time_limit(10m)
  tab = open_page(address: "/?lock=on")
  tab.tap("About")
  expect tab.is_visible("Why mantas queue") and shows_heading_of_help(tab)
}

test "the help opens at its heading in any window, wherever it was scrolled to before" {
  set_time_limit(10m)
  tab = open_page()
  for (width, height) in [(568, 280), (320, 568), (800, 450), (1280, 800)] {
    tab.resize(width, height)
    for approach in [Approach.click, :tap, :enter] {
      use_button(tab, 5, approach)
      expect shows_heading_of_help(tab)
      tab.scroll_by(css("dialog"), 0.0, 500.0)
      tab.click("Back to the bay")
    }
  }
}
