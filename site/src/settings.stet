// What whoever runs the wall can set, and how that's written in the page's address.
import url

// A setting's name is the one in the address. Shark is on or off, so it has no range.
pub table Setting | label: Str      | least: Int = 0 | most: Int = 0 | unit: Str = "" {
  rays            | "Rays"          | 8              | 60
  chain           | "Longest chain" | 4              | 60
  pace            | "Pace"          | 25             | 150           | "%"
  light           | "Brightness"    | 20             | 100           | "%"
  shark           | "Shark"
  bay             | "Bay"           | 1              | 9999
}

pub type RayCount = Int where Setting.rays.least <= it <= Setting.rays.most
pub type ChainLimit = Int where Setting.chain.least <= it <= Setting.chain.most
pub type Pace = Int where Setting.pace.least <= it <= Setting.pace.most
pub type Light = Int where Setting.light.least <= it <= Setting.light.most
pub type Seed = Int where Setting.bay.least <= it <= Setting.bay.most

// The defaults are the usual values.
pub data Settings {
  rays: RayCount = 44,
  chain_limit: ChainLimit = 60,
  pace: Pace = 100,
  light: Light = 100,
  has_shark: Bool = true,
  bay: Seed = 1,
}

pub fn Settings.text_of(self, setting: Setting) -> Text {
  match setting {
    :rays => "{@rays}"
    :chain => "{@chain_limit}"
    :pace => "{@pace}"
    :light => "{@light}"
    :shark => if @has_shark { "on" } else { "off" }
    :bay => "{@bay}"
  }
}

// A bad value changes nothing.
pub fn Settings.set(edit self, setting: Setting, text: Str) {
  match setting {
    :rays => @rays = setting.read_number(text) else @rays
    :chain => @chain_limit = setting.read_number(text) else @chain_limit
    :pace => @pace = setting.read_number(text) else @pace
    :light => @light = setting.read_number(text) else @light
    :shark => @has_shark = read_switch(text) else @has_shark
    :bay => @bay = setting.read_number(text) else @bay
  }
}

// Returns none unless it's a whole number in this setting's range.
fn Setting.read_number(self, text: Str) -> Int? {
  number = try text.bytes.parse_digits(10)
  if @least <= number <= @most { number } else { none }
}

table read_switch(text: Str) -> Bool? {
  "on"  => true
  "off" => false
  else  => none
}

// An address is a path, with any query and fragment.
pub fn Settings.of(address: Str) -> Settings {
  var settings = Settings {}
  for setting in Setting.all {
    if url.find_param(query_of(address), setting.name) is some(text) { settings.set(setting, text) }
  }

  settings
}

// The same address with these settings, leaving out the usual ones. All else in it stays as it's
// spelled, since decoding it could lose something.
pub fn Settings.written_in(self, address: Str) -> Text {
  own = Setting.all
    .filter(setting => @text_of(setting) != Settings {}.text_of(setting))
    .map(setting => "{setting.name}={@text_of(setting)}")
  parts = own + other_parts_of(query_of(address))
  (front, fragment) = address.cut('#')
  var written: Text = front.cut('?').0
  if not parts.is_empty() { written.add("?{parts.join("&")}") }
  if fragment is some(rest) { written.add("#{rest}") }
  written
}

fn other_parts_of(query: Str) -> List<Text> {
  var others = List<Text>()
  if query.is_empty() { return others }
  for part in query.split('&') {
    if Setting.all.all(setting => url.find_param(part, setting.name) is none) { others.push(part) }
  }

  others
}

pub fn is_lock_in(address: Str) -> Bool { url.find_param(query_of(address), "lock") == "on" }

fn query_of(address: Str) -> Str { address.cut('#').0.cut('?').1 else "" }
