// What happens when nobody is there: the words and buttons fade, and whatever was left open closes.
import browser

// The words begin to fade after this long without a key or a pointer, and take this long to go.
const time_until_idle = 12s
pub const time_to_fade = 2500ms

// The Settings panel and the help each close once they've gone untouched for this long.
const time_left_open = 1m

// Together these keep README.md's promises. The words are gone in 15 seconds, and in 75 even if
// the help was left open, which holds them until it closes.
claim time_until_idle + time_to_fade <= 15s
claim time_left_open + time_to_fade <= 75s

pub type Popup = settings | about

pub var is_idle = false

// When each one that's open will close. This isn't kept in their views, which start afresh when a
// lost GPU comes back.
var closing_times = Map<Popup, MonotonicTime>()

pub live shows_settings = @closing_times.has(:settings)
pub live shows_about = @closing_times.has(:about)

// Shows the words and buttons, until the viewer has been still for a while.
pub action wake() {
  restart if running

  @is_idle = false
  await sleep(time_until_idle)
  @is_idle = true
}

// This listens on the window, because an element that handles both of these events captures the
// pointer. If <main> did, the canvas wouldn't hear a drag or its end.
task wake_for_visitors {
  // This hears a key first, since one that a dialog or a tooltip takes goes no further.
  window.on_keydown(_ => wake(), capture: true)
  loop {
    await Window.wait_for(["pointerdown", "pointermove"])
    wake()
  }
}

pub fn open(popup: Popup) { @closing_times[popup] = Clock.monotonic() + time_left_open }

pub fn close(popup: Popup) { _ = @closing_times.swap_remove(popup) }

// Starts its time again. A click that has just closed it is a touch too, and mustn't reopen it.
pub fn touch(popup: Popup) {
  if @closing_times.has(popup) { open(popup) }
}

task close_untouched {
  restart on @closing_times

  first = @closing_times.entry_list().min_by(entry => entry.value) else return
  await sleep(first.value - Clock.monotonic())
  close(first.key)
}
