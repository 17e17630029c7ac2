// The plankton's light. Each speck is a point of it, and together they make a haze.
import gpu
import graphics { Frame, RenderPass, Texture }
import math { tau }
import shading { Camera2d, Rgb, Vec2, direction, exp, rgb, sin, smoothstep, transparent }
import ../life/spark { Spark, numbers_a_spark, unpack }
import ./film
import ./view { View }

const haze_radius: F32 = 1.4
const haze_pixels_a_unit: F32 = 3

// Two maps of the whole bay, one sharp enough to show a single wake and one that shows patches.
// Red has the number of specks in a square unit, green has the tired ones among them, and blue has
// the sum of their tints.
pub type Haze { sharp: Texture, soft: Texture, bay_size: Vec2 }

pub fn Haze.new(edit frame: Frame, sparks: gpu.Buffer<F32>, view: View) -> Haze {
  size = view.bay_size * haze_pixels_a_unit
  (width, height) = (size.x.to_int_clamped(1, 2048), size.y.to_int_clamped(1, 2048))
  sharp = frame.render_to_texture(width, height, transparent, (edit pass) => {
    pass.camera = Camera2d { top_left: Vec2.zero(), size: view.bay_size }
    draw_disks(edit pass, sparks, spark => Disk {
      center: place_of(spark, view),
      radius: haze_radius,
      light: rgb(1, warmth_of(spark), spark.tint) * (spark.presence / haze_radius.powi(2)),
    })
  })

  Haze { sharp, soft: film.blur(edit frame, sharp, 4.5 / view.bay_size.y), bay_size: view.bay_size }
}

// The patch sets how bright the water is, and a wake that's been eaten clean cuts through that.
pub fn Haze.color_at(self, place: Vec2) -> Rgb {
  (sharp, soft) = (@sharp.sample(place / @bay_size), @soft.sample(place / @bay_size))
  thickness = max(soft.r * 0.6 + sharp.r * 0.4 - sharp.g * 0.7, 0)
  cover = 1 - exp(-(sharp.r * 0.62).powi(2))
  hue = hue_of((soft.b + 0.15) / (soft.r + 0.3))
  rgb(0.001, 0.008, 0.035) * smoothstep(0, 2.2, thickness)
    + hue * (cover * 0.42 * (1 - exp(-(thickness / 7.5).powi(2))))
    + rgb(0.12, 0.25, 0.2) * (1 - exp(-(thickness / 22).powi(3)))
    + rgb(0.4, 0.11, 0.01) * (1 - exp(-(sharp.g / 9).powi(2)))
}

// The light that falls on something from the plankton all around it.
pub fn Haze.around(self, place: Vec2) -> Rgb {
  soft = @soft.sample(place / @bay_size)
  hue_of((soft.b + 0.15) / (soft.r + 0.3)) * smoothstep(0, 12, soft.r) * 0.6
    + rgb(1.2, 0.5, 0.08) * smoothstep(0, 5, soft.g)
}

// The tints run from violet, through the blue of open water, to green.
fn hue_of(tint: F32) -> Rgb {
  rgb(0.3, 0.13, 1.15)
    .mix(rgb(0.01, 0.36, 1), smoothstep(0.1, 0.5, tint))
    .mix(rgb(0.02, 0.85, 0.5), smoothstep(0.5, 0.92, tint))
}

pub fn draw_sparks(edit pass: RenderPass, sparks: gpu.Buffer<F32>, view: View) {
  draw_disks(edit pass, sparks, spark => {
    // A speck that's smaller than a pixel is drawn larger and fainter, so that it can't flicker.
    radius = max(radius_of(spark), view.pixel * 1.2)
    light = color_of(spark, view) * (spark.presence * (radius_of(spark) / radius).powi(2))
    Disk { center: place_of(spark, view), radius, light }
  })
}

fn place_of(spark: Spark, view: View) -> Vec2 { spark.at - spark.velocity * view.lag }

fn radius_of(spark: Spark) -> F32 { 0.08 + spark.looks.powi(10) * 0.12 + warmth_of(spark) * 0.05 }

// A tired speck burns gold, and cools as it recovers.
fn warmth_of(spark: Spark) -> F32 { smoothstep(0, 0.45, spark.tiredness) }

// A speck flares as it hatches or withers, and flashes as it darts.
fn color_of(spark: Spark, view: View) -> Rgb {
  twinkle = smoothstep(0.3, 1, sin(view.sway * 150 + spark.looks * 4000))
  newness = 1 - spark.presence
  fresh = (hue_of(spark.tint) + rgb(0.04, 0.2, 0.12)) * (0.9 + twinkle * 1.4 + newness * 10)
  ember = rgb(1.8, 0.25, 0.4).mix(rgb(3, 1.25, 0.2), spark.tiredness)
  fresh.mix(ember, warmth_of(spark)) + rgb(2, 2, 1.6) * spark.tiredness.powi(12)
}

// A soft round light.
data Disk { center: Vec2, radius: F32, light: Rgb }

// Each disk is cut out of one triangle, and they're all one mesh, which is far quicker than so many
// instances of a quad.
fn draw_disks(edit pass: RenderPass, sparks: gpu.Buffer<F32>, disk_of: pure fn(Spark) -> Disk) {
  camera = pass.camera
  pass.draw(
    :triangles,
    sparks.size / numbers_a_spark * 3,
    1,
    :add,
    (vertex, _) => {
      disk = disk_of(unpack(sparks.items(), vertex / 3))
      corner = direction(F32(vertex % 3) * tau / 3) * 2
      (camera.project(disk.center + corner * disk.radius), (corner, disk.light))
    },
    (_, (offset, light), _) => light.with_alpha(max(1 - offset.length_squared(), 0).powi(2)),
  )
}
