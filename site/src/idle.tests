// What the page does when nobody is there: the words fade, and the panel and the help close.
import random { Rng }
import test_tabs { BrowserTab, css, role, wait }
import ./helpers { Approach, counts_on, open_page, shows_panel, use_button, wait_hidden }

with test_tabs

const style_sheet: Str = embed "../style.css"

// A test can't see opacity, so it goes by the selector of the rule that fades things out. That
// takes another `time_to_fade`.
fn faded() -> Text {
  rule = style_sheet.lines()
      .first_where(line => line.contains("opacity: 0; transition-duration: var(--time-to-fade)"))
    else panic("no rule fades the words")
  rule.cut('{').0
}

fn shows_words(tab: BrowserTab) -> Bool {
  tab.count(css(faded())) == 0 and tab.is_visible("Manta Ribbons") and tab.is_visible("About")
}

// The text of all that shows but the bay and a ray's card. A dialog or a popover doesn't fade with
// the element that it's in.
fn clutter_on(tab: BrowserTab) -> List<Text> {
  tab.texts(css("body > :not(main), main > :not(canvas, aside, {faded()}), dialog, :popover-open"))
}

test "the words fade when nobody is there, and the help opens by its key" {
  set_time_limit(10m)
  tab = open_page()
  wait(10s)
  expect tab.is_visible("Manta Ribbons") and tab.count(css(".idle")) == 0
  wait(3s)
  expect tab.count(css(".idle")) == 1
  expect tab.attribute(css("main"), "style") == "--time-to-fade: 2500ms;"
  tab.press("?")
  expect tab.is_visible("Why mantas queue") and tab.count(css(".idle")) == 0
  tab.click("Back to the bay")
  expect not tab.is_visible("Why mantas queue")
}

test "the words fade after a click and a key, and a key brings them back with the same focus" {
  set_time_limit(10m)
  tab = open_page()
  tab.click("Full screen")
  tab.press("r")
  tab.point_at(css("canvas"), 300.0, 100.0)
  wait(12500ms)
  expect clutter_on(tab) == [] and tab.is_visible("Next ray")
  tab.press("p")
  expect shows_words(tab) and tab.is_focused("Full screen")
  wait(30s)
  expect shows_words(tab) and tab.is_focused("Full screen")
}

test "the words fade after the help is closed by Escape" {
  set_time_limit(10m)
  tab = open_page()
  tab.click("About")
  tab.press("escape")
  tab.point_at(css("canvas"), 300.0, 100.0)
  wait(12500ms)
  expect clutter_on(tab) == []
}

test "a button's label fades with the words, although the mouse rests on it" {
  set_time_limit(10m)
  tab = open_page()
  tab.hover("Settings")
  wait(1s)
  expect tab.is_visible(role(:tooltip))
  wait(11500ms)
  expect clutter_on(tab) == []
}

// Each visitor finds the focus and the mouse where the last one left them.
test "however a button was used, everything fades, and any key brings the words back" {
  set_time_limit(10m)
  tab = open_page()
  for position in 1..=5 {
    for turn, approach in Approach.all {
      use_button(tab, position, approach)

      // If a tooltip is showing, the first Escape only hides that.
      for _ in 0..2 {
        if tab.is_visible(css("dialog, .setup")) { tab.press("escape") }
      }

      if tab.is_visible("Play") { tab.press("p") }
      wait_hidden(tab, 12500ms)
      expect (position, approach, clutter_on(tab)) == (position, approach, [])
      tab.press(["escape", "x", "tab", "shift", "r"][(position + turn) % 5])
      expect shows_words(tab)
    }
  }
}

test "the words fade after a click on the bay, and moving the mouse brings them back" {
  set_time_limit(10m)
  tab = open_page()
  tab.point_at(css("canvas"), 200.0, 150.0)
  tab.pointer_down()
  wait(2s)
  tab.pointer_up()
  tab.point_at(css("canvas"), 600.0, 150.0)
  wait(26s)
  expect tab.count(css(".idle")) == 1
  tab.point_at(css("canvas"), 400.0, 150.0)
  expect tab.count(css(".idle")) == 0
}

test "moving or pressing a pointer anywhere brings back the words" {
  set_time_limit(10m)
  tab = open_page()
  tab.press("r")
  wait(600ms)
  for target in [css("canvas"), css("aside"), role(:button, "About")] {
    for is_press in [false, true] {
      wait_hidden(tab, 13s)
      expect tab.count(css(".idle")) == 1
      if is_press { tab.finger_down(target, 15.0, 15.0) } else { tab.hover(target) }
      expect tab.count(css(".idle")) == 0
      if is_press { tab.cancel_touch() }
    }
  }
}

test "a key brings back the words, even if it's pressed in the help or the panel" {
  set_time_limit(10m)
  tab = open_page()
  for key in ["?", "s"] {
    tab.press(key)
    wait_hidden(tab, 20s)
    tab.press("escape")
    expect not tab.is_visible(css("dialog, .setup")) and tab.count(css(".idle")) == 0
  }
}

test "a button's label comes back when the mouse or the focus does" {
  set_time_limit(10m)
  tab = open_page()
  wait_hidden(tab, 13s)
  if each(true, false) { tab.hover("Ride with a ray") } else { tab.press("tab") }
  wait(1s)
  expect tab.texts(role(:tooltip)) == ["Ride with a ray R"]
}

test "the panel closes after a minute untouched, and a touch on the bay isn't one on the panel" {
  set_time_limit(10m)
  tab = open_page()
  tab.press("s")
  wait_hidden(tab, 59s)
  tab.click(css(".setup h2"))
  wait_hidden(tab, 59s)
  tab.click(css("canvas"))
  expect shows_panel(tab)
  wait(2s)
  expect not shows_panel(tab)
}

test "the help closes a minute after it was last touched, and the bay plays throughout" {
  set_time_limit(10m)
  tab = open_page(address: "/?lock=on")
  tab.tap("About")
  var counts: List<List<Text>> = [counts_on(tab)]
  wait(50s)
  counts.push(counts_on(tab))
  tab.tap(css("dialog p", showing: "Each ray in a chain"))
  for (time, is_open) in [(50s, true), (11s, false), (11500ms, false)] {
    wait(time)
    counts.push(counts_on(tab))
    expect tab.is_visible("Why mantas queue") == is_open
  }

  expect clutter_on(tab) == [] and Set.of(counts).size == 5
}

test "a press, a key or a scroll in the help restarts its minute, and a mouse that moves doesn't" {
  set_time_limit(10m)
  tab = open_page()

  // The help only has to scroll in the shorter window.
  for height in [450, 800] {
    tab.resize(800, height)
    for touch in ["press", "key", "scroll", "move"] {
      tab.press("?")
      wait_hidden(tab, 50s)
      match touch {
        "press" => tab.click(css("dialog h2"))
        "key" => tab.press("x")
        "scroll" => tab.scroll_by(css("dialog"), 0.0, 40.0)
        else => tab.hover(css("dialog h2"))
      }

      wait_hidden(tab, 59s)
      expect (touch, tab.is_visible(css("dialog"))) == (touch, touch != "move")
      wait_hidden(tab, 2s)
      expect not tab.is_visible(css("dialog"))
    }
  }
}

test "the panel and the help each have a minute of their own" {
  set_time_limit(10m)
  tab = open_page()
  tab.click("Settings")
  wait_hidden(tab, 30s)
  tab.click("About")
  for (time, open) in [(29s, (1, 1)), (2s, (0, 1)), (28s, (0, 1)), (2s, (0, 0))] {
    wait_hidden(tab, time)
    expect (tab.count(css(".setup")), tab.count(css("dialog"))) == open
  }
}

test "the panel and the help both close if their minutes end together" {
  set_time_limit(10m)
  tab = open_page()
  for key in ["s", "?"] { tab.press(key) }
  wait_hidden(tab, 59s)
  expect tab.count(css(".setup, dialog")) == 2
  wait_hidden(tab, 2s)
  expect tab.count(css(".setup, dialog")) == 0
}

test "a faded Pause button works, and then the words stay but the help still closes" {
  set_time_limit(10m)
  tab = open_page(address: "/?lock=on", has_touch_screen: true)
  wait(20s)
  expect clutter_on(tab) == []
  tab.tap("Pause")
  wait(600ms)
  expect tab.is_visible("Play") and shows_words(tab)
  counts = counts_on(tab)
  wait_hidden(tab, 10m)
  wait(600ms)
  expect tab.is_visible("Play") and shows_words(tab) and counts_on(tab) == counts
  tab.tap("About")
  expect tab.texts(css("dialog kbd > kbd")) == ["R", "P", "F", "?"]
  wait_hidden(tab, 62s)
  expect not tab.is_visible(css("dialog")) and tab.is_visible("Play")
}

// Does one thing that a visitor might, and leaves the bay playing.
fn act_as_a_visitor(tab: BrowserTab, edit rng: Rng) {
  if rng.chance(0.5) {
    keys = ["r", "f", "s", "?", "tab", "enter", "escape"]
    tab.press(keys[rng.below(keys.size)])
  } else if tab.is_visible(css("dialog")) {
    tab.scroll_by(css("dialog"), 0.0, 40.0)
  } else {
    use_button(tab, 1 + rng.below(5), Approach.all[rng.below(Approach.all.size)])
  }

  if tab.is_visible("Play") { tab.press("p") }
}

test "whatever visitors did, 75 seconds later there's only the bay and a ray's card" {
  set_time_limit(10m)
  loses_gpu = each(false, true)
  tab = open_page()
  var rng = random.new(1), left_open = Set<Text>()
  for _ in 0..20 {
    for _ in 0..=rng.below(5) { act_as_a_visitor(tab, edit rng) }
    for part in ["dialog", ".setup", "[role=tooltip]"] {
      if tab.is_visible(css(part)) { left_open.add(part) }
    }

    wait_hidden(tab, 50s)

    // While there's no GPU the page draws a notice in place of the words, the help and the panel.
    if loses_gpu { tab.lose_gpu(missing_for: 3s) }
    wait_hidden(tab, 22500ms)
    expect clutter_on(tab) == []
  }

  expect left_open.size == 3
}
