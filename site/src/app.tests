// The page as a whole: its caption and keys, and how it keeps its bay whatever happens to it.
import random
import test_tabs { BrowserTab, becomes_true, css, open_blank_tab, wait }
import ./engine
import ./helpers { aspect, census_on, draw_for, open_page, pause_and_count, wait_hidden }
import ./settings { Settings }

with test_tabs

test "the caption counts the bay, which stands still while it's paused" {
  set_time_limit(10m)
  tab = open_page()
  tab.click("Pause")
  wait(2s)
  counted = engine.census(engine.start(aspect, Settings {}))
  expect counted.rays == 44 and census_on(tab) == counted

  tab.press("p")
  wait(1s)
  expect census_on(tab).swallowed != counted.swallowed
}

test "resizing the window keeps the chains and the count of specks" {
  set_time_limit(10m)
  tab = open_page()
  wait(2s)
  counted = pause_and_count(tab)
  expect counted.chains != 0
  tab.resize(700, 600)
  wait(1s)
  expect census_on(tab) == counted
}

test "a key that's held down acts once" {
  set_time_limit(10m)
  tab = open_page()
  tab.key_down("p")
  tab.key_repeat("p")
  expect tab.is_visible("Play")
}

// This tries every letter, so that it covers one that's given a use later.
test "no key's repeats change what the page shows" {
  set_time_limit(10m)
  tab = open_page()
  for letter in "abcdefghijklmnopqrstuvwxyz?".chars {
    tab.key_down("{letter}")
    shown = tab.screen()
    tab.key_repeat("{letter}")
    expect tab.screen() == shown
    tab.key_up("{letter}")
  }
}

test "the full screen button fills the screen, and its key gives it back" {
  set_time_limit(10m)
  tab = open_page()
  tab.click("Full screen")
  expect becomes_true(2s, () => tab.count(css("html:fullscreen")) == 1)
  tab.press("f")
  expect becomes_true(2s, () => tab.count(css("html:fullscreen")) == 0)
}

fn draws_the_bay(tab: BrowserTab) -> Bool {
  draw_for(tab, 600ms)
  [100.0, 300.0, 500.0].any(x => tab.color_at(css("canvas"), x, 225.0).b > 60)
}

test "the picture comes back after the GPU is lost" {
  set_time_limit(10m)
  tab = open_page()
  tab.lose_gpu(missing_for: 3s)
  expect becomes_true(4s, () => tab.is_visible("This page needs WebGPU."))
  expect becomes_true(6s, () => tab.is_visible("Manta Ribbons"))
  expect draws_the_bay(tab)
}

test "losing the GPU breaks no chain, and brings back no swallowed speck" {
  set_time_limit(10m)
  tab = open_page()
  wait(2s)
  counted = pause_and_count(tab)
  tab.lose_gpu(missing_for: 3s)
  wait(8s)
  expect census_on(tab) == counted

  // The bay hasn't moved, so this is the same moment, drawn by the new GPU.
  expect draws_the_bay(tab)
}

// What can happen to a page, apart from being played or reloaded.
type Upset = resize | lose_gpu | sleep | lose_gpu_asleep | ride | about | full_screen | tap | splash

fn suffer(tab: BrowserTab, upset: Upset, width: Int) {
  match upset {
    :resize => tab.resize(width, 450)
    :lose_gpu => tab.lose_gpu(missing_for: 3s)
    :sleep | :lose_gpu_asleep => {
      tab.hide()
      if upset == :lose_gpu_asleep { tab.lose_gpu(missing_for: 1s) }
      wait(1m)
      tab.show()
    }
    :ride => tab.press("r")
    :about => {
      tab.press("?")
      tab.click("Back to the bay")
    }
    :full_screen => tab.click("Full screen")
    :tap => tab.click(css("canvas"))
    :splash => tab.right_click(css("canvas"))
  }
}

test "a paused bay keeps its chains and its meals whatever happens, and then plays on" {
  set_time_limit(10m)
  tab = open_page()
  wait(4s)
  counted = pause_and_count(tab)
  var rng = random.new(1), upsets = Upset.all.flat_map(upset => [upset, upset, upset])
  rng.shuffle(edit upsets)
  for upset in upsets {
    suffer(tab, upset, 500 + rng.below(400))
    wait(6s)
    expect (upset, census_on(tab)) == (upset, counted)

    // A frame that used a lost GPU's buffers would panic.
    if upset is :lose_gpu | :lose_gpu_asleep { draw_for(tab, 200ms) } else { wait(200ms) }
  }

  tab.click("Play")
  wait(1s)
  expect counted.swallowed < census_on(tab).swallowed < counted.swallowed + 1000
}

test "the bay doesn't catch up after its tab has been hidden" {
  set_time_limit(10m)
  tab = open_page()
  wait(5s)
  before = census_on(tab).swallowed
  wait_hidden(tab, 10m)
  wait(1s)
  expect before < census_on(tab).swallowed < before + 1000
}

test "someone who asks for less motion starts with the bay paused" {
  set_time_limit(10m)
  tab = open_page(size: (320, 200), wants_less_motion: true)
  expect tab.is_visible("Play") and not tab.is_visible("Pause")
  expect tab.is_visible("Paused. Press Play to gather plankton or splash.")
}

test "a browser with no GPU is told so" {
  tab = open_blank_tab()
  tab.visit("/")
  wait(1s)
  expect tab.is_visible("This page needs WebGPU.")
}
