// What a mouse and fingers do on the page itself. Places are pixels, in a window of 800 by 450.
import test_tabs { BrowserTab, css, wait }
import ./helpers { census_on, draw_for, open_page }
import ./life/census { Census }

with test_tabs

type Pixel = (F64, F64)

const left: Pixel = (200.0, 150.0)
const middle: Pixel = (400.0, 150.0)
const right: Pixel = (600.0, 150.0)

type Pointer = mouse | finger(Int)

fn put_down(tab: BrowserTab, pointer: Pointer, at: Pixel) {
  match pointer {
    :mouse => {
      slide(tab, :mouse, at)
      tab.pointer_down()
    }
    :finger(number) => tab.finger_down(css("canvas"), at.0, at.1, finger: number)
  }
}

fn slide(tab: BrowserTab, pointer: Pointer, to: Pixel) {
  match pointer {
    :mouse => tab.point_at(css("canvas"), to.0, to.1)
    :finger(number) => tab.finger_move(css("canvas"), to.0, to.1, finger: number)
  }
}

fn lift(tab: BrowserTab, pointer: Pointer) {
  match pointer {
    :mouse => tab.pointer_up()
    :finger(number) => tab.finger_up(finger: number)
  }
}

fn center_of(tab: BrowserTab, target: Str) -> Pixel {
  box = tab.bounding_box(target)
  (box.x + box.width / 2.0, box.y + box.height / 2.0)
}

type Flame = out | faint | bright

// A bright flame is pure white and a faint one is cream. A speck or a ray's shoulder can be either,
// but not all the way across. A wake of tired specks can, but it's much redder.
fn flame_at(tab: BrowserTab, at: Pixel) -> Flame {
  colors = [(-1.0, -1.0), (-2.0, 1.0), (1.0, -2.0)].map(
    ((x, y)) => tab.color_at(css("canvas"), at.0 + x, at.1 + y)
  )
  if colors.all(color => color.r > 250 and color.b > 250) { return :bright }
  if colors.all(color => color.g > max(150, color.r - 35) and color.r >= color.b) {
    :faint
  } else {
    :out
  }
}

// Drawing is slow, so this draws just one frame.
fn glance(tab: BrowserTab, places: [Pixel]) -> List<Flame> {
  draw_for(tab, 200ms)
  places.map(at => flame_at(tab, at))
}

// A ray may be swimming over a flame, so this also looks a little before the time is up.
fn flames_after(time: Duration, tab: BrowserTab, places: [Pixel]) -> List<Flame> {
  wait(time - 600ms)
  early = glance(tab, places)
  wait(200ms)
  late = glance(tab, places)
  List.filled_by(places.size, k => if Int(early[k]) > Int(late[k]) { early[k] } else { late[k] })
}

test "a drag carries its lantern, which stays bright while it's held" {
  set_time_limit(10m)
  pointer = each(Pointer.mouse, Pointer.finger(1))
  tab = open_page()
  put_down(tab, pointer, left)
  wait(2s)
  for k in 1..=5 {
    wait(600ms)
    slide(tab, pointer, (200.0 + 80.0 * F64(k), 150.0))
  }

  expect flames_after(20s, tab, [left, right]) == [:out, :bright]
}

test "a click's lantern burns out, although the mouse stays on it" {
  set_time_limit(10m)
  tab = open_page()
  put_down(tab, :mouse, middle)
  lift(tab, :mouse)
  expect flames_after(5s, tab, [middle]) == [:bright]
  expect flames_after(15s, tab, [middle]) == [:out]
}

test "a locked page has no Settings button or key, and a press still lights a lantern" {
  set_time_limit(10m)
  tab = open_page(address: "/?rays=30&lock=on")
  tab.press("s")
  put_down(tab, :mouse, middle)
  expect flames_after(2s, tab, [middle]) == [:bright]
  expect tab.is_visible("30 rays") and tab.count(css("nav button")) == 4
  expect not tab.screen().contains("Settings")
}

test "at half pace a click's lantern burns twice as long" {
  set_time_limit(10m)
  tab = open_page(address: "/?pace=50")
  tap(tab, :finger(1), middle)
  expect flames_after(16s, tab, [middle]) != [:out]
  expect flames_after(17s, tab, [middle]) == [:out]
}

// At this pace and frame rate the bay only takes a step in one frame out of four.
test "a lantern keeps up with its pointer at the slowest pace" {
  set_time_limit(10m)
  tab = open_page(address: "/?pace=25")
  put_down(tab, :finger(1), left)
  wait(5s)
  tab.set_frame_rate(30)
  wait(200ms)
  for at in [(300.0, 30.0), (700.0, 30.0), (100.0, 30.0)] {
    slide(tab, :finger(1), at)
    draw_for(tab, 34ms)
    expect flame_at(tab, at) == :bright
  }
}

test "a mouse leaves its lantern where it let go" {
  set_time_limit(10m)
  tab = open_page()
  put_down(tab, :mouse, left)
  wait(2s)
  lift(tab, :mouse)
  slide(tab, :mouse, right)
  expect flames_after(1s, tab, [left, right]) == [:bright, :faint]
  expect flames_after(25s, tab, [left, right]) == [:out, :out]
}

test "a drag that ends on the Pause button lets go, and doesn't pause" {
  set_time_limit(10m)
  tab = open_page()
  button = center_of(tab, "Pause")
  put_down(tab, :mouse, middle)
  slide(tab, :mouse, button)
  lift(tab, :mouse)
  expect tab.is_visible("Pause")
  expect flames_after(20s, tab, [middle, button]) == [:out, :out]
}

// Each kind of pointer is let go over the water, the words and a button, and outside the window.
test "wherever a drag goes, its lantern follows, stays where it's let go, and burns out" {
  set_time_limit(10m)
  pointer = each(Pointer.mouse, Pointer.finger(1))
  tab = open_page()
  start = (60.0, 60.0)
  edge = (740.0, 60.0)
  ends: List<Pixel> = [(300.0, 40.0), center_of(tab, css("h1")), center_of(tab, "About"), edge]
  for end in ends {
    put_down(tab, pointer, start)
    wait(400ms)
    slide(tab, pointer, end)

    // A test's pointer can't leave the window, so the window leaves the pointer.
    if end == edge { tab.resize(700, 450) }
    lift(tab, pointer)
    tab.resize(800, 450)
  }

  // If the mouse still had a lantern, this would fetch it.
  slide(tab, :mouse, start)
  expect flames_after(1s, tab, ends + [start]) == [:bright, :bright, :bright, :bright, :faint]
  expect flames_after(15s, tab, ends + [start]) == [:out, :out, :out, :out, :out]
}

test "a lantern in a corner is drawn under its pointer" {
  set_time_limit(10m)
  tab = open_page()
  corners = [(10.0, 10.0), (790.0, 440.0), (780.0, 20.0), (400.0, 5.0)]
  for k, at in corners { put_down(tab, :finger(k + 1), at) }
  expect flames_after(3s, tab, corners) == List.filled(4, Flame.bright)
}

test "each finger has its own lantern" {
  set_time_limit(10m)
  tab = open_page()
  put_down(tab, :finger(1), left)
  put_down(tab, :finger(2), right)
  expect flames_after(20s, tab, [left, right]) == [:bright, :bright]
}

test "a mouse that only moves has a faint lantern, which it drops when it lies still" {
  set_time_limit(10m)
  tab = open_page()
  slide(tab, :mouse, middle)
  expect flames_after(1s, tab, [middle]) == [:faint]
  expect flames_after(14s, tab, [middle]) == [:out]
}

fn tap(tab: BrowserTab, pointer: Pointer, at: Pixel) {
  put_down(tab, pointer, at)
  lift(tab, pointer)
}

// Forty double-taps across the bay, a right-click and a drag.
fn touch_all_over(tab: BrowserTab) {
  for k in 0..40 {
    pointer: Pointer = if k % 2 == 0 { :mouse } else { :finger(1) }
    for _ in 0..2 {
      tap(tab, pointer, (F64(k % 10) * 75.0 + 60.0, F64(k / 10) * 90.0 + 50.0))
    }
  }

  tab.right_click(css("canvas"))
  put_down(tab, :mouse, left)
  slide(tab, :mouse, right)
  lift(tab, :mouse)
}

type Stop = pause | lost_gpu

// The caption's counts, five seconds after a stop. Any lantern or splash would change them.
fn census_after_stop(stop: Stop, meanwhile: fn(BrowserTab)) -> Census {
  tab = open_page()
  wait(1s)
  match stop {
    :pause => {
      tab.click("Pause")
      expect tab.is_visible("Paused. Press Play to gather plankton or splash.")
      meanwhile(tab)
      wait(1s)
      tab.click("Play")
    }
    :lost_gpu => {
      tab.lose_gpu(missing_for: 3s)
      meanwhile(tab)
      wait(4s)
    }
  }

  wait(5s)
  expect tab.is_visible("Press and hold to gather plankton. Double-tap to splash.")
  census = census_on(tab)
  tab.close()
  census
}

test "a bay that's only touched while it's stopped goes on as if it hadn't been" {
  set_time_limit(10m)
  stop = each(Stop.pause, Stop.lost_gpu)
  untouched = census_after_stop(stop, _ => {})
  expect census_after_stop(stop, touch_all_over) == untouched
}

test "a lantern waits out a pause, and a finger that's still down has one afterward" {
  set_time_limit(10m)
  tab = open_page()
  below = (400.0, 300.0)
  put_down(tab, :finger(1), left)
  wait(2s)
  tab.press("p")
  slide(tab, :finger(1), right)
  lift(tab, :finger(1))
  put_down(tab, :finger(2), below)
  wait(20s)
  tab.press("p")
  expect flames_after(1s, tab, [left, below, right]) == [:bright, :bright, :out]
  expect flames_after(19s, tab, [left, below, right]) == [:out, :bright, :out]
}

test "a finger that lands on the notice of a lost GPU has a lantern once there's another" {
  set_time_limit(10m)
  tab = open_page()
  tab.lose_gpu(missing_for: 3s)
  wait(3s)
  at = (60.0, center_of(tab, css(".notice")).1)
  put_down(tab, :finger(1), at)
  expect flames_after(3s, tab, [at]) == [:bright]
}

test "a double-tap leaves no lantern, unless its second press is held" {
  set_time_limit(10m)
  tab = open_page()
  for (pointer, at) in [(Pointer.finger(1), left), (Pointer.mouse, right)] {
    tap(tab, pointer, at)
    put_down(tab, pointer, at)
  }

  wait(200ms)
  lift(tab, :finger(1))
  expect flames_after(2s, tab, [left, right]) == [:out, :bright]
}

// A second tap only goes without a lantern if it has splashed.
test "how far apart a double-tap can be depends on the window's shape" {
  set_time_limit(10m)
  (size, first, second, flames) = each(
    ((390, 844), (200.0, 300.0), (215.0, 300.0), [Flame.out, :out]),
    ((390, 844), (200.0, 300.0), (200.0, 330.0), [Flame.out, :out]),
    ((390, 844), (200.0, 300.0), (217.0, 300.0), [Flame.bright, :bright]),
    ((390, 844), (200.0, 300.0), (200.0, 335.0), [Flame.bright, :bright]),
    ((1600, 450), (200.0, 150.0), (256.0, 150.0), [Flame.bright, :out]),
  )

  tab = open_page(size: size, has_touch_screen: true)
  tap(tab, :finger(1), first)
  wait(200ms)
  tap(tab, :finger(1), second)
  expect flames_after(3s, tab, [first, second]) == flames
}

test "a pointer that's held has a lantern, whatever taps and splashes came with it" {
  set_time_limit(10m)
  tab = open_page()
  places = List.filled_by(5, k => (100.0 + 150.0 * F64(k), 30.0))
  for taps, at in places {
    finger = Pointer.finger(taps + 1)
    for _ in 0..taps { tap(tab, finger, at) }
    put_down(tab, finger, at)
    wait(200ms)
    slide(tab, :mouse, at)
    tab.right_click(css("canvas"))
  }

  expect flames_after(3s, tab, places) == List.filled(5, Flame.bright)
}

// Each other kind of input comes every two seconds, so any one could keep the lantern alight.
test "a still mouse drops its faint lantern, whatever fingers and keys are doing" {
  set_time_limit(10m)
  tab = open_page()
  corner = (60.0, 40.0)
  slide(tab, :mouse, corner)

  // If it had been dropped at once, it would be too dim to see by now.
  expect flames_after(2800ms, tab, [corner]) == [:faint]
  for _ in 0..3 {
    put_down(tab, :finger(1), right)
    slide(tab, :finger(1), middle)
    lift(tab, :finger(1))
    tab.press("x")
    wait(2s)
  }

  expect flames_after(600ms, tab, [corner]) == [:out]
}
