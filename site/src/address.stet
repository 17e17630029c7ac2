// The settings that are in force. The address is the only place where they're kept.
import router
import ./settings { Setting, Settings }

pub live chosen = Settings.of(router.url)
pub live is_locked = settings.is_lock_in(router.url)

pub fn change(setting: Setting, text: Str) {
  var changed = copy @chosen
  changed.set(setting, text)
  if changed != @chosen { keep(changed) }
}

pub fn reset() { keep(Settings {}) }

fn keep(changed: Settings) {
  // A browser leaves a backslash in a query or a fragment, but an Href can't have one.
  written = changed.written_in(router.url).replace(`\`, "%5C")

  // The dot changes nothing, but stops a path that begins with two slashes from naming a host.
  address = Href.on_this_site("/.{written}")
  router.replace(address else panic("a browser's own address has nothing else unsafe in it"))
}
