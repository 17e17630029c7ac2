import test_tabs { css, wait }
import ./engine
import ./helpers { aspect, census_on, open_page, ridden_name, ride_with, set }
import ./life/names { name_of }
import ./settings { Settings }

test "a ride ends when its ray dives, and the next begins with one that's in the bay" {
  var ride = Ride()
  ride.notice([0, 3, 5, 70])
  ride.toggle()
  ride.notice([3, 5, 70])
  expect ride.ridden_tag() == 3
  ride.notice([5, 70])
  expect ride.ridden_tag() is none
  ride.toggle()
  for tag in [5, 70, 5] {
    expect ride.ridden_tag() == tag
    ride.next()
  }
}

test "a ride ends if its ray dives, and otherwise keeps its name" with test_tabs {
  set_time_limit(10m)
  var twin = engine.start(aspect, Settings {})
  stayers = engine.advance(edit twin, 150, aspect, Settings { rays: 20 }).tags
  is_spared = each(true, false)

  // The last ray that stays has had its position changed by the divers.
  tag = if is_spared {
    stayers[stayers.size - 1]
  } else {
    (List.filled_by(44, k => k).first_where(k => not stayers.has(k)) else 0)
  }

  tab = open_page()
  tab.press("p")
  ride_with(tab, tag)
  expect ridden_name(tab) == name_of(tag)
  tab.press("s")
  set(tab, "Rays", "20")
  tab.click("Play")
  wait(5s)
  expect census_on(tab).rays == stayers.size
  expect tab.texts(css("aside h2")) == if is_spared { [name_of(tag)] } else { [] }
  expect tab.is_visible(if is_spared { "See the whole bay" } else { "Ride with a ray" })
}

test "the next ride is with the ray that the last one ended on" with test_tabs {
  set_time_limit(10m)
  tab = open_page()
  tab.press("r")
  wait(400ms)
  for _ in 0..2 { tab.click("Next ray") }
  wait(400ms)
  expect ridden_name(tab) == "Calypso"
  tab.press("r")
  wait(2s)
  expect not tab.is_visible(css("aside"))
  tab.press("r")
  wait(400ms)
  expect ridden_name(tab) == "Calypso"
}
