import shading { vec2 }

test "a tap between two frames is seen once" {
  var touches = Touches()
  touches.press(1, vec2(0.5, 0.5), 0.0)
  touches.release(1)
  expect touches.collect().map(touch => touch.is_pressed) == [true]
  expect touches.collect().is_empty()
}

test "two fingers move separately" {
  var touches = Touches()
  touches.press(1, vec2(0.1, 0.1), 0.0)
  touches.press(2, vec2(0.9, 0.9), 0.0)
  touches.move(1, vec2(0.2, 0.2))
  expect touches.collect().map(touch => touch.at) == [vec2(0.2, 0.2), vec2(0.9, 0.9)]
}

test "a mouse that moves on after a click leaves that lantern behind" {
  var touches = Touches()
  touches.press(1, vec2(0.1, 0.1), 0.0)
  touches.release(1)
  touches.move(1, vec2(0.3, 0.3))
  [clicked, hovering] = touches.collect() else panic("there should be two")
  expect clicked.id != hovering.id and hovering.strength() < clicked.strength()
  touches.forget_hovering()
  expect touches.collect().is_empty()
}

test "only a quick second press in the same place is a splash" {
  var touches = Touches()
  touches.press(1, vec2(0.5, 0.5), 0.0)
  touches.press(1, vec2(0.5, 0.5), 900.0)
  touches.press(1, vec2(0.7, 0.5), 1000.0)
  expect touches.collect_splashes().is_empty()
  touches.press(1, vec2(0.7, 0.5), 1200.0)
  expect touches.collect_splashes() == [vec2(0.7, 0.5)]
  expect touches.collect_splashes().is_empty()
}

test "two fingers that land side by side light two lanterns, and don't splash" {
  var touches = Touches()
  touches.press(1, vec2(0.5, 0.5), 0.0)
  touches.press(2, vec2(0.52, 0.5), 30.0)
  expect touches.collect_splashes().is_empty()
  expect touches.collect().count(touch => touch.is_pressed) == 2
}

// Each turn has one of four fingers land on the same spot or lift off it, and then a pause, in
// pairs of milliseconds. A frame goes by if the pause is odd.
test "a splash takes a tap that has ended, and any other press has a lantern" (
  turns: List<(u8, u8)>,
) {
  var touches = Touches(), down = Set<Int>(), now = 0.0
  var first_tap: (Int, F64)? = none, has_ended = false
  for (choice, pause) in turns {
    finger = Int(choice % 4)
    if down.has(finger) {
      _ = down.swap_remove(finger)
      touches.release(finger)
      if first_tap is some((tapper, _)) and tapper == finger { has_ended = true }
    } else {
      _ = down.add(finger)
      touches.press(finger, vec2(0.5, 0.5), now)
      is_double = has_ended and first_tap is some((_, time)) and now - time < 350.0
      expect touches.collect_splashes().size == if is_double { 1 } else { 0 }
      expect touches.active.any(touch => touch.pointer == finger and is_lit(touch)) != is_double
      (first_tap, has_ended) = (if is_double { none } else { (finger, now) }, false)
    }

    now += F64(pause) * 2.0
    if pause % 2 == 1 { _ = touches.collect() }
  }
}

// One of three pointers acts, at one of three places.
type Gesture = press(u8, u8) | move(u8, u8) | release(u8) | right_press(u8, u8) | lie_still

fn spot(choice: u8) -> Vec2 { vec2(F32(choice % 3) / 2, 0.5) }

// `down` is kept as a plain record of where each pointer that's down is.
fn act(edit touches: Touches, edit down: Map<Int, Vec2>, gesture: Gesture) {
  match gesture {
    :press(pointer, place) => {
      touches.press(pointer % 3, spot(place), 0.0)
      down[pointer % 3] = spot(place)
    }
    :move(pointer, place) => {
      touches.move(pointer % 3, spot(place))
      if down.has(pointer % 3) { down[pointer % 3] = spot(place) }
    }
    :release(pointer) => {
      touches.release(pointer % 3)
      _ = down.swap_remove(pointer % 3)
    }
    :right_press(pointer, place) => {
      touches.splash(pointer % 3, spot(place), 0.0)
      down[pointer % 3] = spot(place)
    }
    :lie_still => touches.forget_hovering()
  }
}

test "half a second after any gestures, just the pointers that are down carry bright lanterns" (
  turns: List<(Bool, Gesture)>,
) {
  var touches = Touches(), down = Map<Int, Vec2>()
  for (is_paused, gesture) in turns {
    if is_paused { touches.pause() } else { touches.resume() }
    act(edit touches, edit down, gesture)
  }

  touches.resume()
  _ = touches.collect()
  touches.relight(500.0)
  held = touches.collect().filter(touch => touch.strength() == 1)
  expect held.size == down.size and Set.of(held.map(touch => touch.id)).size == down.size
  expect Map.of(held, touch => (touch.pointer, touch.at)) == down
}

test "all that's left of a pause is a lantern for each pointer that's still down" (
  gestures: List<Gesture>,
) {
  var touches = Touches(), down = Map<Int, Vec2>()
  touches.pause()
  for gesture in gestures {
    act(edit touches, edit down, gesture)
    expect touches.is_quiet()
  }

  touches.resume()
  seen = touches.collect()
  expect seen.size == down.size and seen.all(touch => touch.is_pressed)
  expect Map.of(seen, touch => (touch.pointer, touch.at)) == down
  touches.press(9, spot(0), 0.0)
  expect touches.collect_splashes().is_empty()
}

test "a pointer that's held through a pause keeps its lantern, unless it has slid off it" {
  var touches = Touches()
  touches.press(1, spot(0), 0.0)
  touches.press(2, spot(1), 0.0)
  before = touches.collect()
  touches.pause()
  touches.move(1, spot(0))
  touches.move(2, spot(2))
  expect touches.collect() == before
  touches.resume()
  [still, slid] = touches.collect() else panic("there should be two")
  expect still == before[0]
  expect slid.at == spot(2) and before.all(touch => touch.id != slid.id)
}

test "a tap and a splash just before a pause still count" {
  var touches = Touches()
  touches.press(1, spot(0), 0.0)
  touches.release(1)
  touches.splash(2, spot(1), 0.0)
  touches.pause()
  expect not touches.is_quiet()
  expect touches.collect().map(touch => touch.at) == [spot(0)]
  expect touches.collect_splashes() == [spot(1)]
  expect touches.is_quiet()
}
