const usual = Settings { rays: 44, chain_limit: 60, pace: 100, light: 100, has_shark: true, bay: 1 }

test "an address gives each setting, up to the ends of its range" {
  expect Settings.of("/") == usual
  expect Settings.of("/?rays=8&chain=4&pace=25&light=20&shark=off&bay=9999#top")
    == Settings { rays: 8, chain_limit: 4, pace: 25, light: 20, has_shark: false, bay: 9999 }
  expect Settings.of("/wall/?shark=on&pace=150&rays=60&chain=60")
    == Settings { ..usual, rays: 60, pace: 150 }
}

test "a bad value in the address means the usual one, and spoils no other" {
  expect Settings.of("/?rays=61&pace=abc&light=50.5&shark=no&bay=0") == usual
  expect Settings.of("/?rays=7&pace=24&light=19&shark=0&bay=10000") == usual
  expect Settings.of("/?rays=-20&pace=151&light=101&shark&bay=99999999999999999999") == usual
  expect Settings.of("/?rays=&pace=1e2&light=%zz&bay=7") == Settings { ..usual, bay: 7 }
  expect Settings.of("/#?rays=20") == usual
  for bad in ["3", "61", "7.5", "-5", ""] { expect Settings.of("/?chain={bad}") == usual }
}

test "an address is rewritten with just the unusual settings, and keeps all else" {
  chosen = Settings { ..usual, rays: 30, light: 50, bay: 7 }
  expect chosen.written_in("/") == "/?rays=30&light=50&bay=7"
  expect usual.written_in("/?rays=30&pace=abc&rays=9&shark=off") == "/"
  expect Settings { has_shark: false }.written_in("/wall/?room=2&bay=7#a?b")
    == "/wall/?shark=off&room=2#a?b"
}

test "any settings are read back from the address that they're written in" (
  chosen: Settings,
  before: Settings,
  junk: Text,
) {
  expect Settings.of(chosen.written_in(before.written_in("/?{junk}"))) == chosen
}

test "a bad value leaves a setting as it was" {
  before = Settings { rays: 30, chain_limit: 9, pace: 50, light: 50, has_shark: false, bay: 7 }
  var chosen = copy before
  chosen.set(each(Setting.all), each("", "0", "-30", "30.5", "abc", "10000"))
  expect chosen == before
}

test "Longest chain may be higher than Rays, and neither changes the other" {
  var chosen = Settings.of("/?chain=20&rays=8")
  expect chosen.written_in("/") == "/?rays=8&chain=20"
  chosen.set(:rays, "12")
  expect chosen == Settings { ..usual, rays: 12, chain_limit: 20 }
  chosen.set(:chain, "4")
  expect chosen == Settings { ..usual, rays: 12, chain_limit: 4 }
}

test "only lock=on locks" {
  expect is_lock_in("/?rays=30&lock=on")
  expect not is_lock_in(each("/", "/?lock", "/?lock=off", "/?lock=yes", "/#?lock=on"))
}
