import shading { Vec2, vec2 }
import test_tabs { BrowserTab, TestColor, css, open_blank_tab, wait }
import ./life/bay { Bay }

with test_tabs

const width = 640
const height = 360
const aspect: F32 = 640.0 / 360.0

// The GPU is drawn in software, so it's only asked for the frames that a test looks at.
fn open_bay() -> BrowserTab {
  tab = open_blank_tab()
  tab.add_gpu()
  tab.resize(width, height)
  tab.set_frame_rate(10)
  tab.visit("/")
  tab.set_gpu_drawing(false)
  tab
}

fn develop(tab: BrowserTab) {
  tab.set_gpu_drawing(true)
  wait(200ms)
  tab.set_gpu_drawing(false)
}

fn color_of(tab: BrowserTab, bay: Bay, place: Vec2) -> TestColor {
  uv = place / bay.water.size
  tab.color_at(css("canvas"), F64(uv.x) * F64(width), F64(uv.y) * F64(height))
}

test "the water glows where the plankton is thick, and is dark where it's thin" {
  set_time_limit(2m)
  tab = open_bay()
  develop(tab)
  bay = Bay(1, aspect)
  specks = bay.plankton.specks
  places = specks[..40]
    .map(speck => speck.at)
    .sorted_by(place => specks.count(speck => (speck.at - place).length() < 2))
  expect color_of(tab, bay, places[39]).g > 130
  expect color_of(tab, bay, places[0]).g < 90
}

test "a ray has a dark back and pale shoulders" {
  set_time_limit(2m)
  tab = open_bay()
  develop(tab)
  var bay = Bay(1, aspect)
  for _ in 0..6 { bay.step() }  // The page has run for a fifth of a second.
  ray = bay.school.members.map(member => member.ray).last_where(ray => ray.looks > 0.2)
    else panic("most rays are marked")
  shoulders =
    [-0.2, 0.2].map(side => ray.at + vec2(0.13, F32(side)).rotate(ray.forward()) * ray.reach)
  back = color_of(tab, bay, ray.at)
  expect back.g < 70
  expect shoulders.all(place => color_of(tab, bay, place).r > back.r + 25)
}

test "a browser with no GPU is told so" {
  tab = open_blank_tab()
  tab.visit("/")
  wait(1s)
  expect tab.is_visible("This page needs WebGPU.")
}
