// What the settings in the address do to a page that's opened there.
import test_tabs { css, wait }
import ./engine
import ./helpers { aspect, counts_on, open_page, pause_and_count, set }
import ./life/census { Census }
import ./visit { total_color }

with test_tabs

fn census_after(time: Duration, address: Str) -> Census {
  tab = open_page(address: address)
  wait(time)
  census = pause_and_count(tab)
  tab.close()
  census
}

test "an address gives the same show each time, and another bay gives another" {
  set_time_limit(10m)
  expect census_after(0s, "/?rays=20&bay=7").rays == 20
  census = census_after(10s, "/?rays=20&bay=7")
  expect census.rays == 20 and census_after(10s, "/?rays=20&bay=7") == census
  expect census_after(10s, "/?rays=20&bay=8") != census
}

test "an address opens with its own counts, and its own figures on the first ray's card" {
  set_time_limit(10m)
  (address, counts, card) = each(
    (
      "/?rays=20&chain=6&bay=3",
      "20 rays; 4 chains; longest 6; 5,744 specks swallowed",
      "Bahari; Number 4 in a wheel of 6; 707 a minute; 146 a minute; 320 swallowed",
    ),
    (
      "/?rays=60&bay=9999",
      "60 rays; 7 chains; longest 14; 12,350 specks swallowed",
      "Bahari; Number 4 in a wheel of 8; 293 a minute; 132 a minute; 228 swallowed",
    ),
  )

  tab = open_page(address: address, wants_less_motion: true)
  tab.press("r")
  wait(600ms)
  expect counts_on(tab).join("; ") == counts
  expect tab.texts(css("aside :is(h2, p, .number, small)")).join("; ") == card
}

test "bad values give the usual show" {
  set_time_limit(10m)
  expect census_after(2s, "/?rays=61&pace=abc&light=50.5&shark=no&bay=0") == census_after(2s, "/")
}

test "a bad Longest chain in the address, or the usual one, gives the usual show" {
  set_time_limit(10m)
  counts = ["/", "/?chain=3", "/?chain=61", "/?chain=7.5", "/?chain=60"].map(address => {
    tab = open_page(address: address)
    wait(10s)
    shown = pause_and_count(tab)
    tab.press("s")
    expect tab.value("Longest chain") == "60"
    tab.close()
    shown
  })

  for shown in counts { expect shown == counts[0] }
}

test "the first picture keeps to the address's Longest chain, even with the settings locked" {
  set_time_limit(10m)
  census = census_after(0s, each("/?chain=5", "/?chain=5&lock=on"))
  expect census.rays == 44 and census.longest == 5
}

test "another pace reaches the same moment of the same show, to within a step" {
  set_time_limit(10m)
  (address, time, steps) = each(("/", 10s, 300), ("/?pace=50", 20s, 300), ("/?pace=150", 10s, 450))
  var twin = engine.start(aspect, Settings {})
  _ = engine.advance(edit twin, steps - 1, aspect, Settings {})
  var moments = List<Census>()
  for _ in 0..3 {
    moments.push(engine.census(twin))
    _ = engine.advance(edit twin, 1, aspect, Settings {})
  }

  expect moments.has(census_after(time, address))
}

test "the dimmest picture has a fifth of the usual one's colors" {
  set_time_limit(10m)
  totals = ["/", "/?light=20"].map(address => total_color(open_page(address: address)))
  for k, usual in totals[0] { expect usual * 18 < totals[1][k] * 100 < usual * 22 }
}

test "a setting changes although the address has a backslash" {
  set_time_limit(10m)
  tab = open_page(address: `/#a\b`)
  tab.press("s")
  set(tab, "Pace", "50")
  expect tab.value("Pace") == "50" and tab.address() == "/?pace=50#a%5Cb"
  counts = counts_on(tab)
  wait(1s)
  expect counts_on(tab) != counts
}

test "a change and a reset leave the rest of the query as it was spelled" {
  set_time_limit(10m)
  tab = open_page(address: "/?foo&t=caf%E9")
  tab.press("s")
  set(tab, "Pace", "50")
  expect tab.address() == "/?pace=50&foo&t=caf%E9"
  tab.click("Reset")
  expect tab.address() == "/?foo&t=caf%E9"
}

// The browser respells some of these as it opens the page, so this goes by the address that it has
// then. The dot lets a path begin with two slashes.
test "a setting changes and loses nothing, whatever characters are in the address" {
  set_time_limit(10m)
  all = List.filled_by(127, k => "{Char(u8(k + 1))}").join("") + "é🐟%E9%00%"
  tab = open_page(
    address: each(
      "/?{all.replace("#", "")}",
      "/#{all}",
      "/.//{all.replace("#", "").replace("?", "").replace(".", "")}?a#b",
    )
  )

  before = tab.address().replace(`\`, "%5C")
  tab.press("s")
  set(tab, "Pace", "50")
  expect tab.value("Pace") == "50" and tab.address().contains("?pace=50")
  tab.click("Reset")
  expect tab.value("Pace") == "100" and tab.address() == before
}
