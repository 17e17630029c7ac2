// The rings that a splash leaves on the surface.
import gpu
import graphics { RenderPass }
import shading { Quad, Rgb, Vec2, cos, exp, noise, rgb, smoothstep }
import ../life/splash { Splash, splash_seconds }
import ./view { View }

pub fn draw(edit pass: RenderPass, splashes: [Splash], view: View) {
  pass.draw_quads(
    gpu.Buffer.of(splashes.map(splash => Splash { ..splash, age: max(splash.age - view.lag, 0) })),
    :add,
    splash => Quad.square(splash.at, splash.radius() + 1),
    (pixel, splash) => light_at(pixel.position_2d(), splash).opaque(),
  )
}

// The first ring is the brightest, and fainter ones follow it.
fn light_at(place: Vec2, splash: Splash) -> Rgb {
  behind = splash.radius() - (place - splash.at).length()
  rings = (cos(behind * 2.6) * 0.5 + 0.5).powi(5) * exp(-max(behind, 0) * 0.35)
    * smoothstep(-0.9, 0, behind)
  fading = smoothstep(splash_seconds, 0, splash.age).powi(2)
  rgb(0.5, 1, 1.3) * (rings * fading * (0.4 + noise(place * 0.35)))
}
