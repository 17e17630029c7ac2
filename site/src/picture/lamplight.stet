// A lantern's flame, and its light in the water.
import gpu
import graphics { RenderPass }
import shading { Quad, Rgb, Vec2, direction, exp, noise, rgb, smoothstep, vec2 }
import ../life/lanterns { Lantern }
import ./view { View }

const radius: F32 = 26

pub fn draw(edit pass: RenderPass, lanterns: List<Lantern>, view: View) {
  pass.draw_quads(
    gpu.Buffer.of(lanterns),
    :add,
    lantern => Quad.square(lantern.at, radius),
    (pixel, lantern) => light_at(pixel.position_2d() - lantern.at, view)
      .with_alpha(lantern.glow.powi(2)),
  )
}

fn light_at(offset: Vec2, view: View) -> Rgb {
  distance = offset.length()
  around = offset.normalize_or_zero()
  beams = noise(around * 4 + vec2(9, 9) + direction(view.sway * 4) * 9).powi(2)
  halo = (0.5 + beams * 1.3) / (1 + distance * distance * 0.22) * smoothstep(radius, 4, distance)
  rgb(7, 6, 4) * exp(-distance * distance * 1.4) + rgb(0.9, 0.75, 0.5) * halo
}
