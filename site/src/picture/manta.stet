// A manta, seen from above. Its shape is cut out of one quad.
// On its body, x runs toward its nose and y toward either wingtip, which is at 1.
import gpu
import graphics { RenderPass }
import shading {
  Quad, Rgb, Rgba, Vec2, abs, black, cos, exp, fract, mix, noise, rgb, saturate, sign, sin,
  smoothstep, vec2, vec3,
}
import ../life/ray { Ray }
import ./glow { Haze }
import ./seabed
import ./view { View }

const moonlight = rgb(0.42, 0.6, 0.85)
const stirred_water = rgb(0.1, 0.75, 1)

pub fn draw(edit pass: RenderPass, rays: gpu.Buffer<Ray>, haze: Haze, view: View) {
  pass.draw_quads(
    rays,
    :premultiplied,
    ray => quad_of(ray),
    (pixel, ray) => color_at(pixel.position_2d(), ray, haze, view) * (1 - ray.depth),
  )
}

// A ray looks smaller the deeper it is.
pub fn as_seen(ray: Ray) -> Ray { Ray { ..ray, reach: ray.reach * (1 - ray.depth * 0.65) } }

// A thin ring picks out the ray that the viewer is riding with.
pub fn draw_halo(edit pass: RenderPass, ridden_ray: Ray, view: View) {
  pass.draw_quads(
    gpu.Buffer.of([ridden_ray]),
    :add,
    ray => Quad.square(ray.at, ray.reach * 1.4),
    (pixel, ray) => {
      off = abs((pixel.position_2d() - ray.at).length() - ray.reach * 1.2)
      rgb(0.36, 0.36, 0.3).with_alpha(smoothstep(view.pixel * 1.3 + 0.03, 0, off))
    },
  )
}

fn quad_of(ray: Ray) -> Quad {
  forward = ray.forward() * ray.reach
  Quad {
    center: ray.at - forward * 0.4,
    across: forward * 1.2,
    down: forward.perpendicular() * 1.3,
  }
}

// Finds a place in the bay on the ray's body, as that would be if it lay flat and straight. The
// sign of y says which side it's on.
fn on_body(place: Vec2, ray: Ray) -> Vec2 {
  (offset, forward) = ((place - ray.at) / ray.reach, ray.forward())
  x = offset.dot(forward)
  curve = ray.bend * ray.reach
  whip = sin(ray.stroke + x * 4) * min(x + 0.5, 0).powi(2) * 0.07
  y = offset.dot(forward.perpendicular()) - curve * x * x * 0.4 - whip

  out = y * mix(1, 1 / span(ray, sign(y)), smoothstep(0.1, 0.7, abs(y)))
  vec2(x + sweep(ray, abs(out)), out)
}

// A wing looks shorter at each end of its beat, and so does the inner one in a turn. `side` is -1
// for the left wing and 1 for the right.
fn span(ray: Ray, side: F32) -> F32 {
  lift = sin(ray.stroke)
  1 - lift * lift * 0.12 + lift * 0.06 - max(ray.bend * ray.reach * side, 0) * 0.1
}

// How far the beat has carried this part of a wing backward.
fn sweep(ray: Ray, out: F32) -> F32 { out * out * cos(ray.stroke - out) * 0.11 }

pub fn wingtip(ray: Ray, side: F32) -> Vec2 {
  ray.at
    + vec2(-0.2 - sweep(ray, 1), side * span(ray, side) * 0.98).rotate(ray.forward()) * ray.reach
}

// Roughly the distance to the ray's outline, which is negative inside it.
fn outline(at: Vec2) -> F32 { min(min(wings(at), head_fins(at)), hind_parts(at)) }

fn wings(at: Vec2) -> F32 {
  y = abs(at.y)
  head = smoothstep(0.24, 0.16, y) * 0.09
  leading = 0.4 + head - y * 0.2 - y * y * 0.26 - y.powi(6) * 0.14
  trailing = -0.56 + y * 1.04 - y * y * 0.68
  max(at.x - leading, trailing - at.x) * mix(0.9, 0.62, saturate(y))
}

// The two fins beside its mouth curl inward, to make a funnel.
fn head_fins(at: Vec2) -> F32 {
  along = saturate((at.x - 0.42) / 0.27)
  middle = vec2(0.42 + along * 0.27, 0.16 + along * 0.1 - along * along * 0.15)
  (vec2(at.x, abs(at.y)) - middle).length() - mix(0.05, 0.022, along)
}

fn hind_parts(at: Vec2) -> F32 {
  pelvic_fins = (vec2((at.x + 0.5) * 0.6, abs(at.y) - 0.06)).length() - 0.06
  along = saturate(-at.x - 0.5)
  tail = (at - vec2(-0.5 - along, 0)).length() - mix(0.02, 0.003, along)
  min(pelvic_fins, tail)
}

// How high its back stands. A wave runs out along each wing as it beats.
fn height(at: Vec2, ray: Ray) -> F32 {
  body = exp(-(at.y / 0.24).powi(2) - ((at.x - 0.05) / 0.5).powi(2)) * 0.17
  body + at.y * at.y * sin(ray.stroke - abs(at.y) * 0.9 + at.x * 2) * 0.42
}

// How pale its skin is. No two rays have the same shoulder patches, and a few are all black.
fn markings(at: Vec2, ray: Ray) -> F32 {
  y = abs(at.y)
  blotches = noise(at * 11 + vec2(ray.looks * 90, 0)) - 0.5
  (ragged, breadth) = (at.x + blotches * 0.05, mix(0.36, 0.6, fract(ray.looks * 7)))
  shoulders = smoothstep(0.05, 0.1, y - (0.3 - ragged).powi(2) * 0.3)
    * smoothstep(0.02, -0.02, ragged - 0.31 + y * 0.3)
    * smoothstep(-0.1, 0.1, ragged + 0.06 - y * 0.2 / breadth)
    * smoothstep(breadth, breadth * 0.55, y)
  chevron = smoothstep(0.09, 0, abs(ragged + 0.36 - y * 0.75)) * smoothstep(0.42, 0.1, y)
  tips = smoothstep(0.68, 1, y + blotches * 0.12)
  fins = smoothstep(0.5, 0.64, at.x)
  if ray.looks < 0.12 { fins } else { saturate(shoulders + chevron * 0.22 + tips * 0.6 + fins) }
}

// A faint shadow around it sets it off from whatever it passes over.
fn color_at(place: Vec2, ray: Ray, haze: Haze, view: View) -> Rgba {
  at = on_body(place, ray)
  (outside, pixel) = (outline(at), view.pixel / ray.reach)
  shadow = black.with_alpha(smoothstep(0.13, -0.1, wings(at)))
  if outside > pixel { return shadow }

  // Plankton lights the edges from below, and sparks where the wings brush it.
  nearby = haze.around(place)
  rim = (stirred_water * 0.22 + nearby * 0.5) * exp(min(outside, 0) / max(0.016, pixel * 0.7))
  skin = rgb(0.04, 0.085, 0.18).mix(rgb(0.7, 0.8, 0.8), markings(at, ray))
  dapple = 1 + seabed.caustics(place * 1.6, view) * 0.7
  lit = skin * (moonlight * (exposure(at, ray) * dapple) + nearby * 0.35) + rim
  shadow.mix(lit.opaque(), smoothstep(pixel, -pixel, outside))
}

// How much moonlight this part of its back catches, including the sheen.
fn exposure(at: Vec2, ray: Ray) -> F32 {
  here = height(at, ray)
  slope = vec2(height(at + vec2(0.01, 0), ray) - here, height(at + vec2(0, 0.01), ray) - here) * 100
  downhill = -slope.rotate(ray.forward())
  facing = saturate(vec3(downhill.x, downhill.y, 1).normalize_or_zero().dot(vec3(-0.4, -0.5, 0.77)))
  0.15 + facing * facing * 0.9 + facing.powi(14) * 1.1
}
