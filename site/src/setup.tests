// What the Settings panel does to a page that's running.
import test_tabs { BrowserTab, css, role, wait }
import ./engine
import ./helpers {
  aspect, census_on, open_page, pause_and_count, ridden_name, set, shows_panel, wait_hidden,
}
import ./settings { Settings }
import ./visit { total_color }

with test_tabs

fn values_on(tab: BrowserTab) -> List<Text> {
  ["Rays", "Longest chain", "Pace", "Brightness", "Bay"].map(label => tab.value(label))
    + [if tab.is_checked("Shark") { "on" } else { "off" }]
}

test "a change rewrites the address, adds no history, and survives a reload until it's reset" {
  set_time_limit(10m)
  tab = open_page(address: "/?rays=30&light=50&bay=7")
  wait(2s)
  expected = pause_and_count(tab)
  tab.visit("/")
  tab.click("Settings")
  set(tab, "Rays", "30")
  set(tab, "Brightness", "50")
  set(tab, "Bay", "7")
  expect tab.address() == "/?rays=30&light=50&bay=7"

  tab.reload()
  wait(2s)
  expect pause_and_count(tab) == expected
  tab.click("Settings")
  expect values_on(tab) == ["30", "60", "100", "50", "7", "on"]
  tab.type("Pace slider", "25")
  tab.click("Shark")
  expect tab.address() == "/?rays=30&pace=25&light=50&shark=off&bay=7"
  tab.click("Reset")
  expect tab.address() == "/" and values_on(tab) == ["44", "60", "100", "100", "1", "on"]

  // A step back skips all of those changes, and reaches the page that was opened first.
  tab.back()
  expect tab.address() == "/?rays=30&light=50&bay=7"
  tab.forward()
  expect tab.address() == "/"
}

test "each slider runs over just its setting's range" {
  set_time_limit(10m)
  tab = open_page()
  tab.press("s")
  for (key, address) in [
    ("home", "/?rays=8&chain=4&pace=25&light=20"),
    ("end", "/?rays=60&pace=150"),
  ] {
    for label in ["Rays", "Longest chain", "Pace", "Brightness"] {
      tab.press_in("{label} slider", key)
    }

    expect tab.address() == address
  }
}

test "no setting restarts the bay" {
  set_time_limit(10m)
  tab = open_page()
  wait(2s)
  census = pause_and_count(tab)
  tab.press("s")
  for label in ["Rays", "Pace", "Brightness", "Bay"] { set(tab, label, "30") }
  set(tab, "Longest chain", "4")
  tab.click("Shark")
  wait(1s)
  expect census_on(tab) == census
  tab.click("Reset")
  wait(1s)
  expect census_on(tab) == census
}

test "a bad value in the panel changes nothing, even as it's being typed" {
  set_time_limit(10m)
  tab = open_page(address: "/?rays=30&pace=abc&light=50")
  tab.press("s")
  for (label, bad) in [
    ("Rays", "100"), ("Rays", ""), ("Pace", "pass"), ("Brightness", "60.5"), ("Bay", "0"),
    ("Longest chain", "3"),
  ] {
    set(tab, label, bad)
    expect values_on(tab) == ["30", "60", "100", "50", "1", "on"]
    expect tab.address() == "/?rays=30&pace=abc&light=50"
  }
}

test "brightness scales a paused picture at once" {
  set_time_limit(10m)
  tab = open_page()
  tab.click("Pause")
  before = total_color(tab)
  tab.press("s")
  set(tab, "Brightness", "50")
  for k, total in total_color(tab) { expect before[k] * 45 < total * 100 < before[k] * 55 }
}

test "the panel closes by either button, or by Escape" {
  set_time_limit(10m)
  tab = open_page()
  for button in ["Close", "Settings"] {
    tab.click("Settings")
    expect shows_panel(tab)
    tab.click(role(:button, button))
    expect not shows_panel(tab)
  }

  tab.press("s")
  tab.type("Rays", "20")
  tab.press("escape")
  expect not shows_panel(tab) and tab.address() == "/"
}

test "a typed number waits for Tab or Enter, and a panel that's opened again has a whole minute" {
  set_time_limit(10m)
  tab = open_page()
  tab.press("s")
  tab.type("Rays", " 30 ")
  expect tab.address() == "/"
  tab.press("tab")
  expect tab.address() == "/?rays=30" and tab.value("Rays") == "30"
  set(tab, "Pace", "050")
  expect tab.address() == "/?rays=30&pace=50"
  tab.click(css(".setup h2"))
  tab.press("s")
  expect not shows_panel(tab)
  wait_hidden(tab, 50s)
  tab.press("s")
  wait_hidden(tab, 59s)
  expect shows_panel(tab)
  wait_hidden(tab, 2s)
  expect not shows_panel(tab)
}

test "a press on the panel isn't on the bay" {
  set_time_limit(10m)
  counts = [false, true].map(is_pressed => {
    tab = open_page()
    tab.press("s")
    if is_pressed {
      for _ in 0..2 { tab.tap(css(".setup h2")) }
      tab.right_click(css(".setup h2"))
    }

    wait(2s)
    pause_and_count(tab)
  })

  expect counts[0] == counts[1]
}

test "a higher Longest chain is kept in the address, and lets a running bay's chains grow to it" {
  set_time_limit(10m)
  tab = open_page(address: "/?bay=2")
  tab.visit("/?chain=4")
  tab.set_gpu_drawing(false)
  wait(1s)
  expect census_on(tab).longest == 4
  tab.press("s")
  for typed in ["20", "100"] {
    set(tab, "Longest chain", typed)
    expect tab.value("Longest chain") == "20" and tab.address() == "/?chain=20"
  }

  tab.point_at(css("canvas"), 400.0, 225.0)
  tab.pointer_down()
  var longest = 0
  for _ in 0..180 {
    wait(1s)
    longest = max(longest, census_on(tab).longest)
  }

  expect 4 < longest <= 20
  tab.pointer_up()
  tab.click("Settings")
  tab.click("Reset")
  expect tab.address() == "/"
  tab.back()
  expect tab.address() == "/?bay=2"
}

test "newcomers only come while the bay plays, one a second, and each has its own name" {
  set_time_limit(10m)
  tab = open_page()
  tab.click("Pause")
  tab.press("s")
  set(tab, "Rays", "60")
  wait(10s)
  expect census_on(tab).rays == 44
  tab.click("Play")
  wait(8s)
  expect 51 <= census_on(tab).rays <= 53
  wait(10s)
  expect census_on(tab).rays == 60

  tab.click("Pause")
  tab.click("Ride with a ray")
  var names = List<Text>()
  for _ in 0..=60 {
    wait(400ms)
    names.push(ridden_name(tab))
    tab.click("Next ray")
  }

  expect Set.of(names).size == 60 and names[60] == names[0]
}

// This early in the usual show, just one ray swims alone, and there's no chain of two.
test "the panel says when it's waiting for a ray to peel away" {
  set_time_limit(10m)
  tab = open_page()
  tab.press("s")
  wait(1s)
  expect not tab.is_visible("Waiting for a ray to peel away.")
  set(tab, "Rays", "42")
  wait(2s)
  expect census_on(tab).rays == 43 and tab.is_visible("Waiting for a ray to peel away.")
  tab.click("Reset")
  wait(400ms)
  expect not tab.is_visible("Waiting for a ray to peel away.")
}

// The page ends with its twin's counts, which a shark that came or vanished would have changed.
test "the shark stays away if it's off, and finishes its visit if it's turned off in sight" {
  set_time_limit(10m)
  is_off_at_first = each(true, false)
  tab = open_page(address: if is_off_at_first { "/?shark=off" } else { "/" })
  var chosen = Settings { has_shark: not is_off_at_first }
  var twin = engine.start(aspect, chosen), seconds_in_sight = 0
  for second in 1..=80 {
    wait(1s)
    seen = engine.advance(edit twin, 30, aspect, chosen)
    if is_off_at_first {
      expect seen.shark is none
      for id in 0..44 { expect not engine.portrait_of(twin, id).is_startled }
    }

    if seen.shark is some(shark) and seen.water.distance_to_shore(shark.at) > 0 {
      seconds_in_sight += 1
      if chosen.has_shark {
        tab.press("s")
        tab.click("Shark")
        chosen.has_shark = false
      }
    }

    if second == 80 { expect seen.shark is none }
  }

  expect pause_and_count(tab) == engine.census(twin) and (is_off_at_first or seconds_in_sight > 5)
}
