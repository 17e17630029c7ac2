// What whoever runs the wall can set, and how that's written in the page's address.
import url

pub type RayCount = Int where 8 <= it <= 60
pub type Pace = Int where 25 <= it <= 150
pub type Light = Int where 20 <= it <= 100
pub type Seed = Int where 1 <= it <= 9999

// The defaults are the usual values. `pace` and `light` are percentages.
pub data Settings {
  rays: RayCount = 44,
  pace: Pace = 100,
  light: Light = 100,
  has_shark: Bool = true,
  bay: Seed = 1,
}

// Each has this name in the address.
pub type Setting = rays | pace | light | shark | bay

pub fn Settings.text_of(self, setting: Setting) -> Text {
  match setting {
    :rays => "{@rays}"
    :pace => "{@pace}"
    :light => "{@light}"
    :shark => if @has_shark { "on" } else { "off" }
    :bay => "{@bay}"
  }
}

// A bad value changes nothing.
pub fn Settings.set(edit self, setting: Setting, text: Str) {
  if setting == :shark and (text == "on" or text == "off") { @has_shark = text == "on" }
  number = text.bytes.parse_digits(10) else return
  match setting {
    :rays => @rays = RayCount.of(number) else @rays
    :pace => @pace = Pace.of(number) else @pace
    :light => @light = Light.of(number) else @light
    :bay => @bay = Seed.of(number) else @bay
    :shark => {}
  }
}

// An address is a path, with any query and fragment.
pub fn Settings.of(address: Str) -> Settings {
  var settings = Settings {}
  for setting in Setting.all {
    if url.find_param(query_of(address), setting.name) is some(text) { settings.set(setting, text) }
  }

  settings
}

fn query_of(address: Str) -> Str { address.cut('#').0.cut('?').1 else "" }
