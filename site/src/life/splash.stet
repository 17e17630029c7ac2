// A slap on the water. Its ring spreads out, and startles every ray and speck that it reaches.
import shading { Vec2, exp }
import ./water { step_seconds }

pub const splash_seconds: F32 = 2.4
const widest: F32 = 30

// The ring is too weak to startle anything after this long.
const loud_seconds: F32 = 1.2

// Whatever is within `radius` of `at` takes fright.
pub data Scare { at: Vec2, radius: F32 }

pub fn Scare.reaches(self, place: Vec2) -> Bool {
  (place - @at).length_squared() < @radius * @radius
}

// `age` is in seconds.
pub data Splash { at: Vec2, age: F32 = 0 }

pub fn Splash.radius(self) -> F32 { widest * (1 - exp(-@age * 1.1)) }

pub fn Splash.scare(self) -> Scare? {
  if @age < loud_seconds { Scare { at: @at, radius: @radius() } } else { none }
}

pub fn spread(edit splashes: List<Splash>) {
  for edit splash in splashes { splash.age += step_seconds }
  splashes.retain(splash => splash.age < splash_seconds)
}
