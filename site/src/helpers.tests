// Helpers for any test that opens the page.
import test_tabs { BrowserTab, css, open_blank_tab, wait }
import ./life/census { Census }
import ./life/names { Tag }
import ./ride { first_ridden_tag }
import ./settings { Settings }

// Tests open a window of this size, unless they ask for another.
pub const window_width = 800
pub const window_height = 450
pub const aspect: F32 = F32(window_width) / F32(window_height)

pub fn open_page(
  address: Str = "/",
  size: (Int, Int) = (window_width, window_height),
  has_touch_screen: Bool = false,
  wants_less_motion: Bool = false,
) -> BrowserTab {
  tab = open_blank_tab()
  tab.add_gpu()
  if has_touch_screen { tab.add_touch_screen() }
  if wants_less_motion { tab.set_reduced_motion(true) }
  tab.resize(size.0, size.1)
  tab.set_frame_rate(5)
  tab.visit(address)
  tab.set_gpu_drawing(false)
  tab
}

// Time passes more cheaply in a hidden tab.
pub fn wait_hidden(tab: BrowserTab, time: Duration) {
  tab.hide()
  wait(time)
  tab.show()
}

// The GPU is drawn in software, which is slow, so it only draws just before a test takes a look.
pub fn draw_for(tab: BrowserTab, time: Duration) {
  tab.set_gpu_drawing(true)
  wait(time)
  tab.set_gpu_drawing(false)
}

pub fn shows_panel(tab: BrowserTab) -> Bool {
  tab.is_visible("Picks the seed for the next opening.")
}

// Types a value in the Settings panel, which has to be open.
pub fn set(tab: BrowserTab, label: Str, value: Str) {
  tab.type(label, value)
  tab.press("enter")
}

// Selects the caption's rays, chains, longest chain and specks swallowed.
pub fn each_count() -> Text { css(".census span") }

pub fn counts_on(tab: BrowserTab) -> List<Text> { tab.texts(each_count()) }

// What the caption should say of a bay.
fn counts_of(census: Census) -> List<Text> {
  [
    "{census.rays} rays",
    census.chains.with_noun("chain", "chains"),
    "longest {census.longest}",
    "{census.swallowed.with_commas()} specks swallowed",
  ]
}

// The caption's counts as numbers. It checks the words around them too.
pub fn census_on(tab: BrowserTab) -> Census {
  counts = counts_on(tab)
  [rays, chains, longest, swallowed] =
    counts.filter_map(number_in) else panic("the caption doesn't show four numbers")
  census = Census { rays, chains, longest, swallowed }
  expect counts == counts_of(census)
  census
}

fn number_in(count: Text) -> Int? { count.bytes.filter(byte => byte.is_digit()).parse_digits(10) }

// The caption lags a playing bay a little, so this waits until it has caught up.
pub fn pause_and_count(tab: BrowserTab) -> Census {
  tab.click("Pause")
  wait(600ms)
  census_on(tab)
}

// Starts a page's first ride, and goes on to this ray. The bay has to be paused, with the rays that
// it usually opens with.
pub fn ride_with(tab: BrowserTab, tag: Tag) {
  tab.press("r")
  wait(400ms)

  // "Next ray" goes through the tags in order, and starts again after the last.
  for _ in 0..(tag - first_ridden_tag).floor_mod(Settings {}.rays) { tab.click("Next ray") }
  wait(400ms)
}

// The ways in which a visitor can use a button.
pub type Approach = hover | click | tap | focus | enter

pub fn use_button(tab: BrowserTab, position: Int, approach: Approach) {
  button = css("nav button:nth-child({position})")
  match approach {
    :hover => tab.hover(button)
    :click => tab.click(button)
    :tap => tab.tap(button)
    :focus => tab.focus(button)
    :enter => tab.press_in(button, "enter")
  }

  wait(400ms)
}

pub fn ridden_name(tab: BrowserTab) -> Text { tab.texts(css("aside h2"))[0] }
