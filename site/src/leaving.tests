// What's left over the bay when its visitors have gone.
import test_tabs { BrowserTab, css, role, wait }
import ./visit { open_page }

with test_tabs

const style_sheet: Str = embed "../style.css"

// A test can't see opacity, so it goes by the selector of the rule that fades things out. That
// takes another 2.5 seconds.
fn faded() -> Text {
  rule = style_sheet.lines()
      .first_where(line => line.contains("opacity: 0; transition-duration: 2.5s"))
    else panic("no rule fades the words")
  rule.cut('{').0
}

fn shows_words(tab: BrowserTab) -> Bool {
  tab.count(css(faded())) == 0 and tab.is_visible("Manta Ribbons") and tab.is_visible("About")
}

// The text of all that shows but the bay and a ray's card. A dialog or a popover doesn't fade with
// the element that it's in.
fn clutter_on(tab: BrowserTab) -> List<Text> {
  tab.texts(css("body > :not(main), main > :not(canvas, aside, {faded()}), dialog, :popover-open"))
}

test "the words fade after a click and a key, and a key brings them back with the same focus" {
  set_time_limit(10m)
  tab = open_page()
  tab.click("Full screen")
  tab.press("r")
  tab.point_at(css("canvas"), 300.0, 100.0)
  wait(12500ms)
  expect clutter_on(tab) == [] and tab.is_visible("Next ray")
  tab.press("p")
  expect shows_words(tab) and tab.is_focused("Full screen")
  wait(30s)
  expect shows_words(tab) and tab.is_focused("Full screen")
}

test "the words fade after the help is closed by Escape" {
  set_time_limit(10m)
  tab = open_page()
  tab.click("About")
  tab.press("escape")
  tab.point_at(css("canvas"), 300.0, 100.0)
  wait(12500ms)
  expect clutter_on(tab) == []
}

test "a button's label fades with the words, although the mouse rests on it" {
  set_time_limit(10m)
  tab = open_page()
  tab.hover("Settings")
  wait(1s)
  expect tab.is_visible(role(:tooltip))
  wait(11500ms)
  expect clutter_on(tab) == []
}
