// Helpers for tests that look at the page's picture.
import shading { Vec2 }
import test_tabs { BrowserTab, TestColor, css, wait }
import ./engine { Engine, Snapshot }
import ./helpers { aspect, draw_for, open_page, window_height, window_width }
import ./life/spark { Spark, numbers_a_spark, unpack }
import ./life/water { steps_a_second }
import ./picture/lens { Lens }
import ./settings { Settings }

// `twin` is the same bay as the page's, run here, so that a test knows where to look.
pub type Visit {
  pub tab: BrowserTab,
  pub twin: Engine,
  pub seen: Snapshot,
  pub lens: Lens = Lens {},
  pub chosen: Settings = Settings {},
}

// The picture's red, green and blue, each summed over a grid of 60 pixels.
pub fn total_color(tab: BrowserTab) -> List<Int> {
  draw_for(tab, 200ms)
  colors = List.filled_by(
    60,
    k => tab.color_at(css("canvas"), F64(k % 10 * 80 + 40), F64(k / 10 * 75 + 37)),
  )
  [colors.sum(color => color.r), colors.sum(color => color.g), colors.sum(color => color.b)]
}

pub fn Visit.new() -> Visit {
  tab = open_page()
  var twin = engine.start(aspect, Settings {})
  seen = engine.advance(edit twin, 0, aspect, Settings {})
  Visit { tab, twin, seen }
}

pub fn Visit.watch_for(edit self, time: Duration) {
  wait(time - 400ms)
  @develop()
  @seen = engine.advance(edit @twin, time.ms() * steps_a_second / 1000, aspect, @chosen)
}

// Draws the two frames before a look.
pub fn Visit.develop(self) { draw_for(@tab, 400ms) }

fn Visit.pixel_of(self, place: Vec2) -> (F64, F64) {
  camera = @lens.camera(@seen.water.size)
  uv = (place - camera.top_left) / camera.size
  (F64(uv.x) * F64(window_width), F64(uv.y) * F64(window_height))
}

pub fn Visit.point_at(self, place: Vec2) {
  (x, y) = @pixel_of(place)
  @tab.point_at(css("canvas"), x, y)
}

pub fn Visit.sparks(self) -> List<Spark> {
  List.filled_by(@seen.specks.size / numbers_a_spark, k => unpack(@seen.specks, k))
}

pub fn Visit.color_at(self, place: Vec2) -> TestColor {
  (x, y) = @pixel_of(place)
  @tab.color_at(css("canvas"), x, y)
}

// One pixel could land on a speck, so most tests go by the average over a dozen places.
pub fn Visit.average_at(self, places: [Vec2]) -> TestColor {
  colors = List.filled_by(12, k => @color_at(places[k * places.size / 12]))
  TestColor {
    r: colors.sum(color => color.r) / 12,
    g: colors.sum(color => color.g) / 12,
    b: colors.sum(color => color.b) / 12,
  }
}
