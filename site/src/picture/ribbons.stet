// The ribbons of light that wingtips draw through the water. They twist with each beat, so a chain
// leaves a braid.
import gpu
import graphics { RenderPass }
import shading { Rgb, Vec2, exp, rgb, sin, smoothstep }
import ../life/ray { Ray }
import ../life/track { mark_count, mark_spacing }
import ./manta
import ./view { View }

// `depth` runs from 0 at a ribbon's bright outer edge to 1 at its faint inner one.
data Corner { place: Vec2, depth: F32, light: Rgb }

// `marks` has each ray's track in turn.
pub fn draw(edit pass: RenderPass, rays: gpu.Buffer<Ray>, marks: gpu.Buffer<Ray>, view: View) {
  pass.draw(
    :triangle_strip,
    mark_count * 2,
    rays.size * 2,
    :add,
    (vertex, wing) => {
      (first, number) = (wing / 2 * mark_count, vertex / 2)
      age = age_of(number, marks.items()[first], rays.items()[wing / 2])
      side: F32 = if wing % 2 == 0 { -1 } else { 1 }
      mark = manta.as_seen(marks.items()[first + number])
      depth_of_ray = max(mark.depth, rays.items()[wing / 2].depth)
      corner = corner_of(mark, age, side, F32(vertex % 2), 1 - depth_of_ray)
      (view.camera.project(corner.place), corner)
    },
    (_, corner, _) => {
      corner.light.with_alpha(smoothstep(0, 0.2, corner.depth) * (1 - corner.depth).powi(3))
    },
  )
}

// This runs from 0 at the wingtip to 1 at the end of the ribbon. It counts how far the ray has come
// since its newest mark, so that the ribbon doesn't jump when another is laid.
fn age_of(number: Size, newest: Ray, ray: Ray) -> F32 {
  (F32(number) + (ray.at - newest.at).dot(ray.forward()) / mark_spacing) / F32(mark_count - 2)
}

fn corner_of(mark: Ray, age: F32, side: F32, depth: F32, presence: F32) -> Corner {
  width = (1.2 + sin(mark.stroke) * 0.45) * (0.5 + age * 2.2)
  inward = mark.forward().perpendicular() * -side
  strength = smoothstep(0, 0.03, age) * smoothstep(1, 0.2, age) * 0.55 / (0.5 + width)
  color = rgb(0.16, 0.16, 1.2).mix(rgb(0.05, 0.85, 1.2), exp(-age * 2.5))
  Corner {
    place: manta.wingtip(mark, side) + inward * (width * (depth - 0.2)),
    depth,
    light: color * (strength * presence),
  }
}
