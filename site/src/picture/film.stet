// Turns the scene's light, which can be far brighter than white, into what a screen can show.
import graphics { Frame, Texture }
import shading { Rgb, Vec2, black, exp, random, transparent, vec2 }

// A small, soft copy of a picture. `radius` is a share of the picture's height.
pub fn blur(edit frame: Frame, picture: Texture, radius: F32) -> Texture {
  height = (4 / radius).to_int_clamped(1, 1024)
  width = (height * picture.width / picture.height).clamp(1, 4096)
  reach = vec2(F32(picture.height) / F32(picture.width), 1) * radius
  across = smear(edit frame, picture, width, picture.height, vec2(reach.x, 0))
  smear(edit frame, across, width, height, vec2(0, reach.y))
}

fn smear(
  edit frame: Frame,
  picture: Texture,
  width: graphics.Extent,
  height: graphics.Extent,
  reach: Vec2,
) -> Texture {
  frame.render_to_texture(
    width,
    height,
    transparent,
    (edit pass) => pass.fill_with_alpha(:replace, pixel => {
      var sum = transparent, total: F32 = 0
      for tap in -8..=8 {
        offset = F32(tap) / 8
        weight = exp(-offset * offset * 3)
        sum += picture.sample(pixel.uv + reach * offset) * weight
        total += weight
      }

      sum / total
    }),
  )
}

// `brightness` runs up to 1.
pub fn develop(take frame: Frame, scene: Texture, brightness: F32) {
  near_glow = blur(edit frame, scene, 0.012)
  far_glow = blur(edit frame, near_glow, 0.07)
  frame.render_to_screen(black, (edit pass) => pass.fill(pixel => {
    glow =
      highlights(near_glow.sample(pixel.uv).rgb()) * 0.4 + far_glow.sample(pixel.uv).rgb() * 0.035
    vignette = 1.1 - (pixel.uv - vec2(0.5, 0.5)).length_squared() * 0.9

    // A little grain hides the steps between the darkest shades.
    grain = 0.98 + random(pixel.column() +% pixel.row() *% 4099) * 0.04
    color = ((scene.sample(pixel.uv).rgb() + glow) * (vignette * grain)).map(film_curve)
    (color.to_srgb() * brightness).map(light_of)
  }))
}

// Only bright light spills, so that dark rays keep their outlines in a thick patch.
fn highlights(color: Rgb) -> Rgb {
  brightness = max(color.r, color.g * 0.4)
  color * (brightness / (brightness + 0.3))
}

// Deepens the shadows, and lets bright colors fade gently to white.
fn film_curve(light: F32) -> F32 { max(1 - exp(-light * 2), 0.000001).pow(1.35) }

// The light that an sRGB value stands for. Brightness scales those values, which go by the eye.
fn light_of(value: F32) -> F32 {
  if value <= 0.04045 { value / 12.92 } else { ((value + 0.055) / 1.055).pow(2.4) }
}
