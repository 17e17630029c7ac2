// The shark, seen from above. On its body, x runs from 0 at the snout to 1 at the tip of the tail,
// and y is measured from its spine in the same units.
import gpu
import graphics { RenderPass }
import shading { Quad, Rgba, Vec2, abs, black, exp, mix, rgb, saturate, sin, smoothstep, vec2 }
import ../life/shark { Shark, shark_length }
import ./glow { Haze }
import ./view { View }

pub fn draw(edit pass: RenderPass, swimmer: Shark, haze: Haze, view: View) {
  pass.draw_quads(
    gpu.Buffer.of([swimmer.after(-view.lag)]),
    :premultiplied,
    shark => {
      half = shark.forward * (shark_length / 2)
      Quad { center: shark.at - half, across: half * 1.15, down: half.perpendicular() * 0.65 }
    },
    (pixel, shark) => color_at(pixel.position_2d(), shark, haze, view),
  )
}

// A wave runs down its body, and grows toward the tail.
fn on_body(place: Vec2, shark: Shark) -> Vec2 {
  offset = (place - shark.at) / shark_length
  x = -offset.dot(shark.forward)
  vec2(
    x,
    offset.dot(shark.forward.perpendicular())
      - sin(x * 5.5 - shark.stroke) * (0.008 + x * x * 0.075),
  )
}

fn girth(x: F32) -> F32 {
  saturate(x / 0.26).sqrt() * mix(0.078, 0.006, smoothstep(0.22, 0.92, x))
}

// Roughly the distance to its outline, which is negative inside it.
fn outline(at: Vec2) -> F32 {
  folded = vec2(at.x, abs(at.y))
  body = max(folded.y - girth(at.x), max(-at.x, at.x - 1))
  pectorals = fin(folded, vec2(0.26, 0.04), vec2(0.41, 0.215), 0.045)
  pelvics = fin(folded, vec2(0.57, 0.02), vec2(0.66, 0.08), 0.022)
  min(min(body, fin(folded, vec2(0.89, 0), vec2(1.03, 0), 0.014)), min(pectorals, pelvics))
}

// A fin tapers from its root to a point.
fn fin(at: Vec2, root: Vec2, tip: Vec2, width: F32) -> F32 {
  along = saturate((at - root).dot(tip - root) / (tip - root).length_squared())
  (at - root.mix(tip, along)).length() - width * (1.03 - along * along)
}

fn color_at(place: Vec2, shark: Shark, haze: Haze, view: View) -> Rgba {
  at = on_body(place, shark)
  (outside, pixel) = (outline(at), view.pixel / shark_length)
  shadow = black.with_alpha(smoothstep(0.035, -0.03, outside))
  roundness = saturate(1 - (at.y / (girth(at.x) + 0.001)).powi(2))
  stripes = smoothstep(0.2, 0.9, sin(at.x * 85 + abs(at.y) * 50)) * smoothstep(0.2, 0.35, at.x)
  dorsal_fin = smoothstep(0.004, 0, fin(at, vec2(0.36, 0), vec2(0.52, 0), 0.009))
  skin = rgb(0.065, 0.11, 0.17) * (0.4 + roundness * (1 - stripes * 0.45) + dorsal_fin * 1.5)
  rim = (rgb(0.05, 0.22, 0.3) + haze.around(place) * 0.5)
    * exp(min(outside, 0) / max(0.004, pixel * 0.7))
  shadow.mix((skin + rim).opaque(), smoothstep(pixel, -pixel, outside))
}
