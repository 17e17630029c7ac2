// Helpers for tests that look at the page's picture.
import shading { Vec2 }
import test_tabs { BrowserTab, TestColor, css, open_blank_tab, wait }
import ./engine { Engine, Snapshot }
import ./life/spark { Spark, numbers_a_spark, unpack }
import ./life/water { steps_a_second }
import ./picture/lens { Lens }
import ./settings { Settings }

const width = 800
const height = 450
pub const aspect: F32 = 800.0 / 450.0

// `twin` is the same bay as the page's, run here, so that a test knows where to look.
pub type Visit {
  pub tab: BrowserTab,
  pub twin: Engine,
  pub seen: Snapshot,
  pub lens: Lens = Lens {},
  pub chosen: Settings = Settings {},
}

pub fn open_page(
  address: Str = "/",
  size: (Int, Int) = (width, height),
  has_touch_screen: Bool = false,
) -> BrowserTab {
  tab = open_blank_tab()
  tab.add_gpu()
  if has_touch_screen { tab.add_touch_screen() }
  tab.resize(size.0, size.1)
  tab.set_frame_rate(5)
  tab.visit(address)
  tab.set_gpu_drawing(false)
  tab
}

// Time passes more cheaply in a hidden tab.
pub fn wait_hidden(tab: BrowserTab, time: Duration) {
  tab.hide()
  wait(time)
  tab.show()
}

// Types a value in the Settings panel, which has to be open.
pub fn set(tab: BrowserTab, label: Str, value: Str) {
  tab.type(label, value)
  tab.press("enter")
}

// The caption's rays, chains, longest chain and specks swallowed.
pub fn counts_on(tab: BrowserTab) -> List<Text> { tab.texts(css(".census span")) }

// What the caption should say of this bay.
pub fn counts_of(twin: Engine) -> List<Text> {
  counted = engine.census(twin)
  [
    "{counted.rays} rays",
    counted.chains.with_noun("chain", "chains"),
    "longest {counted.longest}",
    "{counted.swallowed.with_commas()} specks swallowed",
  ]
}

// The picture's red, green and blue, each summed over a grid of 60 pixels.
pub fn total_color(tab: BrowserTab) -> List<Int> {
  tab.set_gpu_drawing(true)
  wait(200ms)
  tab.set_gpu_drawing(false)
  colors = List.filled_by(
    60,
    k => tab.color_at(css("canvas"), F64(k % 10 * 80 + 40), F64(k / 10 * 75 + 37)),
  )
  [colors.sum(color => color.r), colors.sum(color => color.g), colors.sum(color => color.b)]
}

pub fn Visit.new() -> Visit {
  tab = open_page()
  var twin = engine.start(aspect, Settings {})
  seen = engine.advance(edit twin, 0, aspect, Settings {})
  Visit { tab, twin, seen }
}

pub fn Visit.watch_for(edit self, time: Duration) {
  wait(time - 400ms)
  @develop()
  @seen = engine.advance(edit @twin, time.ms() * steps_a_second / 1000, aspect, @chosen)
}

// The GPU is drawn in software, so it's only asked for the two frames before a look.
pub fn Visit.develop(self) {
  @tab.set_gpu_drawing(true)
  wait(400ms)
  @tab.set_gpu_drawing(false)
}

fn Visit.pixel_of(self, place: Vec2) -> (F64, F64) {
  camera = @lens.camera(@seen.water.size)
  uv = (place - camera.top_left) / camera.size
  (F64(uv.x) * F64(width), F64(uv.y) * F64(height))
}

pub fn Visit.point_at(self, place: Vec2) {
  (x, y) = @pixel_of(place)
  @tab.point_at(css("canvas"), x, y)
}

pub fn Visit.sparks(self) -> List<Spark> {
  List.filled_by(@seen.specks.size / numbers_a_spark, k => unpack(@seen.specks, k))
}

pub fn Visit.color_at(self, place: Vec2) -> TestColor {
  (x, y) = @pixel_of(place)
  @tab.color_at(css("canvas"), x, y)
}

// One pixel could land on a speck, so most tests go by the average over a dozen places.
pub fn Visit.average_at(self, places: [Vec2]) -> TestColor {
  colors = List.filled_by(12, k => @color_at(places[k * places.size / 12]))
  TestColor {
    r: colors.sum(color => color.r) / 12,
    g: colors.sum(color => color.g) / 12,
    b: colors.sum(color => color.b) / 12,
  }
}
