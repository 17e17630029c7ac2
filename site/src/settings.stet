// What whoever runs the wall can set, and how that's written in the page's address.
import url

pub type RayCount = Int where 8 <= it <= 60
pub type ChainLimit = Int where 4 <= it <= 60
pub type Pace = Int where 25 <= it <= 150
pub type Light = Int where 20 <= it <= 100
pub type Seed = Int where 1 <= it <= 9999

// The defaults are the usual values. `pace` and `light` are percentages.
pub data Settings {
  rays: RayCount = 44,
  chain_limit: ChainLimit = 60,
  pace: Pace = 100,
  light: Light = 100,
  has_shark: Bool = true,
  bay: Seed = 1,
}

// A setting's name is the one in the address.
pub table Setting | label: Str {
  rays            | "Rays"
  chain           | "Longest chain"
  pace            | "Pace"
  light           | "Brightness"
  shark           | "Shark"
  bay             | "Bay"
}

pub fn Settings.text_of(self, setting: Setting) -> Text {
  match setting {
    :rays => "{@rays}"
    :chain => "{@chain_limit}"
    :pace => "{@pace}"
    :light => "{@light}"
    :shark => if @has_shark { "on" } else { "off" }
    :bay => "{@bay}"
  }
}

// A bad value changes nothing.
pub fn Settings.set(edit self, setting: Setting, text: Str) {
  if setting == :shark and (text == "on" or text == "off") { @has_shark = text == "on" }
  number = text.bytes.parse_digits(10) else return
  match setting {
    :rays => @rays = RayCount.of(number) else @rays
    :chain => @chain_limit = ChainLimit.of(number) else @chain_limit
    :pace => @pace = Pace.of(number) else @pace
    :light => @light = Light.of(number) else @light
    :bay => @bay = Seed.of(number) else @bay
    :shark => {}
  }
}

// An address is a path, with any query and fragment.
pub fn Settings.of(address: Str) -> Settings {
  var settings = Settings {}
  for setting in Setting.all {
    if url.find_param(query_of(address), setting.name) is some(text) { settings.set(setting, text) }
  }

  settings
}

// The same address with these settings, leaving out the usual ones. All else in it stays as it's
// spelled, since decoding it could lose something.
pub fn Settings.written_in(self, address: Str) -> Text {
  own = Setting.all
    .filter(setting => @text_of(setting) != Settings {}.text_of(setting))
    .map(setting => "{setting.name}={@text_of(setting)}")
  parts = own + other_parts_of(query_of(address))
  (front, fragment) = address.cut('#')
  var written: Text = front.cut('?').0
  if not parts.is_empty() { written.add("?{parts.join("&")}") }
  if fragment is some(rest) { written.add("#{rest}") }
  written
}

fn other_parts_of(query: Str) -> List<Text> {
  var others = List<Text>()
  if query.is_empty() { return others }
  for part in query.split('&') {
    if Setting.all.all(setting => url.find_param(part, setting.name) is none) { others.push(part) }
  }

  others
}

pub fn is_lock_in(address: Str) -> Bool { url.find_param(query_of(address), "lock") == "on" }

fn query_of(address: Str) -> Str { address.cut('#').0.cut('?').1 else "" }
