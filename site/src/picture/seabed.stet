// The floor of the bay: rippled sand in moonlight, which shows wherever the plankton is eaten away.
import shading { Rgb, Vec2, abs, direction, noise, rgb, sin, smoothstep, vec2 }
import ./view { View }

const deep_sand = rgb(0.002, 0.005, 0.018)
const moonlit_sand = rgb(0.004, 0.012, 0.032)

pub fn color_at(place: Vec2, view: View) -> Rgb {
  shallowness = noise(place * 0.022 + vec2(3, 7))
  ripples = sin(place.x * 1.1 + place.y * 2.3 + noise(place * 0.13) * 11 + shallowness * 20)
  sand = deep_sand.mix(moonlit_sand, shallowness * shallowness) * (1 + ripples * 0.2)
  sand + moonlit_sand * (caustics(place, view) * shallowness * 0.7)
}

// The net of bright lines that waves focus moonlight into, from 0 to 1.
pub fn caustics(place: Vec2, view: View) -> F32 {
  drift = direction(view.sway) * 24
  turned = place.rotate(direction(1))
  smoothstep(0.3, 0, abs(noise(place * 0.21 + drift) - noise(turned * 0.27 - drift))).powi(4)
}
