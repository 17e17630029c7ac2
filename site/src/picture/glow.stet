// The plankton's light. Each speck is a point of it, and together they make a haze.
import gpu
import graphics { Fragment, Frame, RenderPass, Texture }
import math { tau }
import shading {
  direction, Camera2d, Quad, Rgb, Rgba, Vec2, exp, rgb, rgba, sin, smoothstep, transparent, vec2,
}
import ../life/spark { Spark, numbers_a_spark, unpack }
import ./view { View }

const haze_radius: F32 = 1.5
const haze_pixels_a_unit: F32 = 2.5

// A map of the whole bay, whose red channel has the number of specks in a square unit, and whose
// green has the tired ones among them.
pub fn map_haze(edit frame: Frame, specks: gpu.Buffer<F32>, view: View) -> Texture {
  size = view.bay_size * haze_pixels_a_unit
  (width, height) = (size.x.to_int_clamped(1, 2048), size.y.to_int_clamped(1, 2048))
  frame.render_to_texture(width, height, transparent, (edit pass) => {
    pass.camera = Camera2d { top_left: Vec2.zero(), size: view.bay_size }
    draw_disks(edit pass, specks, speck => Disk {
      center: place_of(speck, view),
      radius: haze_radius,
      light: rgb(1, warmth_of(speck), 0) * speck.presence / haze_radius.powi(2),
    })
  })
}

// Thin plankton is deep blue, and it goes through teal to a pale green as it thickens.
pub fn haze_color(haze: Rgba) -> Rgb {
  (thickness, tired) = (max(haze.r - haze.g * 0.8, 0), haze.g)
  rgb(0.001, 0.012, 0.05) * (1 - exp(-thickness * 0.8))
    + rgb(0, 0.17, 0.22) * (1 - exp(-(thickness / 7).powi(2)))
    + rgb(0.16, 0.42, 0.2) * (1 - exp(-(thickness / 20).powi(2)))
    + rgb(0.5, 0.2, 0.04) * (1 - exp(-(tired / 9).powi(2)))
}

pub fn draw_specks(edit pass: RenderPass, specks: gpu.Buffer<F32>, view: View) {
  draw_disks(edit pass, specks, speck => {
    // A speck that's smaller than a pixel is drawn larger and fainter, so that it can't flicker.
    radius = max(radius_of(speck), view.pixel * 1.2)
    light = color_of(speck, view) * (speck.presence * (radius_of(speck) / radius).powi(2))
    Disk { center: place_of(speck, view), radius, light }
  })
}

fn place_of(speck: Spark, view: View) -> Vec2 { speck.at - speck.velocity * view.lag }

fn radius_of(speck: Spark) -> F32 { 0.11 + speck.looks.powi(8) * 0.12 + warmth_of(speck) * 0.05 }

// A tired speck burns gold, and cools as it recovers.
fn warmth_of(speck: Spark) -> F32 { smoothstep(0, 0.45, speck.tiredness) }

fn color_of(speck: Spark, view: View) -> Rgb {
  twinkle = smoothstep(0.3, 1, sin(view.sway * 150 + speck.looks * 4000))
  fresh = rgb(0.03, 0.4, 1).mix(rgb(0.15, 1, 0.8), speck.looks) * (0.7 + twinkle * 0.9)
  ember = rgb(1.6, 0.3, 0.35).mix(rgb(2.4, 1.2, 0.25), speck.tiredness)
  fresh.mix(ember, warmth_of(speck)) + rgb(2, 2, 1.6) * speck.tiredness.powi(12)
}

// A soft round light.
data Disk { center: Vec2, radius: F32, light: Rgb }

// Each disk is cut out of one triangle, and they're all one mesh, which is far quicker than so many
// instances of a quad.
fn draw_disks(edit pass: RenderPass, specks: gpu.Buffer<F32>, disk_of: pure fn(Spark) -> Disk) {
  camera = pass.camera
  pass.draw(
    :triangles,
    specks.size / numbers_a_spark * 3,
    1,
    :add,
    (vertex, _) => {
      disk = disk_of(unpack(specks.items(), vertex / 3))
      corner = direction(F32(vertex % 3) * tau / 3) * 2
      (camera.project(disk.center + corner * disk.radius), (corner, disk.light))
    },
    (_, (offset, light), _) => light.with_alpha(max(1 - offset.length_squared(), 0).powi(2)),
  )
}
