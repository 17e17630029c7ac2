const usual = Settings { rays: 44, chain_limit: 60, pace: 100, light: 100, has_shark: true, bay: 1 }

test "an address gives each setting, up to the ends of its range" {
  expect Settings.of("/") == usual
  expect Settings.of("/?rays=8&chain=4&pace=25&light=20&shark=off&bay=9999#top")
    == Settings { rays: 8, chain_limit: 4, pace: 25, light: 20, has_shark: false, bay: 9999 }
  expect Settings.of("/wall/?shark=on&pace=150&rays=60&chain=60")
    == Settings { ..usual, rays: 60, pace: 150 }
}

test "a bad value in the address means the usual one, and spoils no other" {
  expect Settings.of("/?rays=61&pace=abc&light=50.5&shark=no&bay=0") == usual
  expect Settings.of("/?rays=7&pace=24&light=19&shark=0&bay=10000") == usual
  expect Settings.of("/?rays=-20&pace=151&light=101&shark&bay=99999999999999999999") == usual
  expect Settings.of("/?rays=&pace=1e2&light=%zz&bay=7") == Settings { ..usual, bay: 7 }
  expect Settings.of("/#?rays=20") == usual
  for bad in ["3", "61", "7.5", "-5", ""] { expect Settings.of("/?chain={bad}") == usual }
}

test "an address is rewritten with just the unusual settings, and keeps all else" {
  chosen = Settings { ..usual, rays: 30, light: 50, bay: 7 }
  expect chosen.written_in("/") == "/?rays=30&light=50&bay=7"
  expect usual.written_in("/?rays=30&pace=abc&rays=9&shark=off") == "/"
  expect Settings { has_shark: false }.written_in("/wall/?room=2&bay=7#a?b")
    == "/wall/?shark=off&room=2#a?b"
}

test "any settings are read back from the address that they're written in" (
  chosen: Settings,
  before: Settings,
  junk: Text,
) {
  expect Settings.of(chosen.written_in(before.written_in("/?{junk}"))) == chosen
}

// Parts of a query that aren't settings. Decoding and encoding would respell most of them.
const strangers: List<Text> = [
  "", "foo", "foo=", "=", "a=b=c", "t=caf%E9", "t=caf%c3%a9", "%41=%", "q=a+b%20c",
  "u=/x?y;pace=30", "Pace=30", "paces=30", "lock=on",
]

const old_settings: List<Text> = ["pace=30", "rays", "bay=x", "p%61ce=30", "shark=off"]

type Part = stranger(u8) | named(Text) | setting(u8)

test "all else in an address keeps its order and its spelling" (
  parts: List<Part>,
  fragment: Text?,
) {
  var before: List<Text> = ["first"], kept: List<Text> = ["first"]
  for part in parts {
    text = match part {
      :stranger(k) => strangers[k % strangers.size]
      :named(value) => "x={value.replace("&", "").replace("#", "")}"
      :setting(k) => old_settings[k % old_settings.size]
    }

    before.push(text)
    if part is not :setting(_) { kept.push(text) }
  }

  end = fragment.map(rest => "#{rest}") else ""
  changed = Settings { pace: 50 }.written_in("/wall/?{before.join("&")}{end}")
  expect changed == "/wall/?pace=50&{kept.join("&")}{end}"
  expect usual.written_in(changed) == "/wall/?{kept.join("&")}{end}"
}

test "a bad value leaves a setting as it was" {
  before = Settings { rays: 30, chain_limit: 9, pace: 50, light: 50, has_shark: false, bay: 7 }
  var chosen = copy before
  chosen.set(each(Setting.all), each("", "0", "-30", "30.5", "abc", "10000"))
  expect chosen == before
}

test "only on and off set Shark" {
  was_on = each(true, false)
  var chosen = Settings { has_shark: was_on }
  text = each("on", "off", "1", "0", "On", "")
  chosen.set(:shark, text)
  expect chosen.has_shark == (text == "on" or (was_on and text != "off"))
}

test "Longest chain may be higher than Rays, and neither changes the other" {
  var chosen = Settings.of("/?chain=20&rays=8")
  expect chosen.written_in("/") == "/?rays=8&chain=20"
  chosen.set(:rays, "12")
  expect chosen == Settings { ..usual, rays: 12, chain_limit: 20 }
  chosen.set(:chain, "4")
  expect chosen == Settings { ..usual, rays: 12, chain_limit: 4 }
}

test "only lock=on locks" {
  expect is_lock_in("/?rays=30&lock=on")
  expect not is_lock_in(each("/", "/?lock", "/?lock=off", "/?lock=yes", "/#?lock=on"))
}
