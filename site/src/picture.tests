// What the picture shows, read back from its pixels.
import math { tau }
import shading { Vec2, direction, vec2 }
import test_tabs { TestColor, css, wait }
import ./engine
import ./helpers { set }
import ./life/ray { Ray }
import ./life/spark { Spark }
import ./life/splash { Splash }
import ./life/track { mark_count }
import ./picture/manta
import ./visit { Visit }

with test_tabs

fn brightness(color: TestColor) -> Int { color.r + color.g + color.b }

fn count_near(sparks: [Spark], place: Vec2, radius: F32) -> Int {
  sparks.count(spark => (spark.at - place).length_squared() < radius * radius)
}

fn is_clear_of(rays: [Ray], place: Vec2, distance: F32) -> Bool {
  rays.all(ray => (ray.at - place).length() > distance)
}

test "plankton glows where it's thick, sparkles where it's thin, and burns gold in a wake" {
  set_time_limit(10m)
  var visit = Visit()
  visit.watch_for(4s)
  (sparks, rays) = (visit.sparks(), visit.seen.rays)
  grid = List
    .filled_by(120, k => vec2(F32(k % 15) + 1, F32(k / 15) + 1) * 11.5)
    .filter(place => is_clear_of(rays, place, 8))
    .sorted_by(place => count_near(sparks, place, 3))
  (thin, thick) = (grid[..12], grid[grid.size - 12..])
  expect brightness(visit.average_at(thin)) < 130
  expect brightness(visit.average_at(thick)) > 280

  large = sparks.filter(spark => spark.looks > 0.998 and count_near(sparks, spark.at, 3) < 50)
  expect visit.average_at(large.map(spark => spark.at)).b > visit.average_at(thin).b + 50

  tired = sparks.filter(spark => spark.tiredness > 0.4 and is_clear_of(rays, spark.at, 3))
  gold = visit.average_at(tired.map(spark => spark.at))
  expect gold.r > 150 and gold.r > gold.b + 30
}

test "rays have dark backs and pale shoulders, and their wingtips trail ribbons" {
  set_time_limit(10m)
  var visit = Visit()
  visit.watch_for(4s)
  (sparks, rays) = (visit.sparks(), visit.seen.rays)
  marked = rays.filter(ray => ray.looks > 0.2)
  backs = visit.average_at(marked.map(ray => ray.at - ray.forward() * 0.5))
  expect backs.r < 90
  for side in [F32(-0.2), 0.2] {
    shoulders = marked.map(ray => ray.at + vec2(0.13, side).rotate(ray.forward()) * ray.reach)
    expect visit.average_at(shoulders).r > backs.r + 50
  }

  marks = List
    .filled_by(rays.size, id => visit.seen.marks[id * mark_count + 6])
    .sorted_by(mark => count_near(sparks, mark.at, 7))[..12]
  on_ribbons = marks.map(mark => manta.wingtip(mark, 1))
  beside = marks.map(mark => manta.wingtip(mark, 1) + mark.forward().perpendicular() * 2)
  expect visit.average_at(on_ribbons).g > visit.average_at(beside).g + 25
}

// How much redder the divers' shoulders are than their backs, which is about 0 for open water.
fn contrast_of_divers(visit: Visit) -> Int {
  marked = visit.seen.divers.filter(ray => ray.looks > 0.2).map(ray => manta.as_seen(ray))
  shoulders = marked.map(ray => ray.at + vec2(0.13, 0.2).rotate(ray.forward()) * ray.reach)
  backs = marked.map(ray => ray.at - ray.forward() * (ray.reach * 0.13))
  visit.average_at(shoulders).r - visit.average_at(backs).r
}

test "divers are still drawn once they're uncounted, and they fade away" {
  set_time_limit(10m)
  var visit = Visit()
  visit.tab.press("s")
  set(visit.tab, "Rays", "34")
  visit.tab.press("escape")
  visit.chosen.rays = 34
  visit.watch_for(600ms)
  expect visit.tab.is_visible("34 rays") and visit.seen.divers.size == 10
  expect contrast_of_divers(visit) > 40
  visit.watch_for(3200ms)
  expect contrast_of_divers(visit).abs() < 20
}

// A dozen places in a circle.
fn ring(center: Vec2, radius: F32) -> List<Vec2> {
  List.filled_by(12, k => center + direction(F32(k) * tau / 12) * radius)
}

// The darkest open water, away from the shore.
fn empty_place(visit: Visit) -> Vec2 {
  sparks = visit.sparks()
  List
      .filled_by(40, k => vec2(F32(k % 10) * 14 + 28, F32(k / 10) * 16 + 26))
      .min_by(place => count_near(sparks, place, 22))
    else panic("there are forty places")
}

test "a press lights a lantern, and plankton gathers around it" {
  set_time_limit(10m)
  var visit = Visit()
  visit.watch_for(1s)
  place = empty_place(visit)
  before = visit.average_at(ring(place, 10))
  visit.point_at(place)
  visit.tab.pointer_down()
  visit.watch_for(7s)
  expect visit.average_at(ring(place, 0.4)).r > 200

  // The lantern's own light is warm, so only plankton can make the water bluer.
  after = visit.average_at(ring(place, 10))
  expect after.b - after.r > before.b - before.r + 30
}

test "a double tap makes a ring that spreads, and the plankton inside it flares" {
  set_time_limit(10m)
  var visit = Visit()
  visit.watch_for(1s)
  place = empty_place(visit)
  visit.point_at(place)
  for _ in 0..2 {
    visit.tab.pointer_down()
    visit.tab.pointer_up()
  }

  visit.watch_for(600ms)
  radius = Splash { at: place, age: 0.6 }.radius()
  outside = visit.average_at(ring(place, radius + 4))
  expect visit.average_at(ring(place, radius)).g > outside.g + 80
  expect visit.average_at(ring(place, radius / 2)).r > outside.r + 25
}

test "the shark is drawn where it swims" {
  set_time_limit(10m)
  var visit = Visit()
  visit.watch_for(55s)
  shark = visit.seen.shark else panic("the shark is due by now")
  spine = List.filled_by(12, k => shark.at - shark.forward * (3 + F32(k) * 0.4))
  back = visit.average_at(spine)

  // Nothing else in the bay is this slate gray.
  expect 75 < back.r < back.g < back.b < back.r + 70
}

test "riding with a ray closes in on it, rings it, and tells its story" {
  set_time_limit(10m)
  var visit = Visit()
  (tab, ray, shown) = (visit.tab, visit.seen.rays[3], engine.portrait_of(visit.twin, 3))
  tab.click("Pause")
  tab.click("Ride with a ray")
  wait(8s)
  expect tab.texts(css("hgroup > *")) == ["Bahari", shown.story()]
  rates = [shown.recent_catch, shown.expected_alone].map(rate => "{rate.with_commas()} a minute")
  expect tab.texts(css(".rate .number")) == rates

  visit.lens.glide(ray.at, visit.seen.water.size, 8)
  visit.develop()
  expect visit.average_at(ring(ray.at, 0.2)).r < 90
  expect visit.average_at(ring(ray.at, ray.reach * 1.2)).r
    > visit.average_at(ring(ray.at, ray.reach * 1.35)).r + 60

  // A press lands where it's seen to, although the view has moved.
  aside = ray.at + vec2(-9, 4)
  tab.click("Play")
  visit.point_at(aside)
  tab.pointer_down()
  wait(600ms)
  visit.develop()
  flame = visit.average_at(ring(aside, 0.3))
  expect flame.r > 225 and flame.b > 225
  tab.pointer_up()

  tab.click("Next ray")
  wait(600ms)
  expect tab.is_visible("Brisa")
  tab.click("See the whole bay")
  wait(600ms)
  expect not tab.is_visible("Brisa")
}
