// Draws the bay, from the bottom up.
import browser
import gpu
import graphics { Frame }
import shading { Camera2d, transparent }
import ../engine { Snapshot }
import ../life/lanterns { Lantern }
import ../life/ray { Ray }
import ../rules/chains { RayId }
import ./film
import ./glow { Haze }
import ./lamplight
import ./manta
import ./prowler
import ./ribbons
import ./ripples
import ./seabed
import ./view { View }

// A snapshot, with its long lists sent to the GPU. It may be drawn for several frames.
pub type Scene { pub readonly bay: Snapshot, sparks: gpu.Buffer<F32>, marks: gpu.Buffer<Ray> }

pub fn Scene.new(take bay: Snapshot) -> Scene {
  (sparks, marks) = (gpu.Buffer.of(bay.specks), gpu.Buffer.of(bay.marks))
  Scene { bay, sparks, marks }
}

pub fn Scene.move_lanterns(edit self, take lanterns: List<Lantern>) { @bay.lanterns = lanterns }

pub fn Scene.draw(
  self,
  canvas: HTMLCanvasElement,
  camera: Camera2d,
  lag: F32,
  ridden_id: RayId?,
  brightness: F32,
) {
  var frame = Frame.new(canvas)
  pixel_width = camera.size.y / F32(frame.height)
  view = View {
    camera,
    bay_size: @bay.water.size,
    pixel: pixel_width,
    lag,
    sway: @bay.water.cycle(600),
  }

  rays = (@bay.rays + @bay.divers).map(ray => manta.as_seen(ray.after(-lag)))
  deepest_first = gpu.Buffer.of(rays.sorted_by(ray => -ray.depth))
  haze = Haze(edit frame, @sparks, view)
  light = frame.render_to_texture(frame.width, frame.height, transparent, (edit pass) => {
    pass.camera = camera
    pass.fill(
      pixel => seabed.color_at(pixel.position_2d(), view) + haze.color_at(pixel.position_2d())
    )
    glow.draw_sparks(edit pass, @sparks, view)
    lamplight.draw(edit pass, @bay.lanterns, view)
    ribbons.draw(edit pass, gpu.Buffer.of(rays), @marks, view)
    manta.draw(edit pass, deepest_first, haze, view)
    if @bay.shark is some(shark) { prowler.draw(edit pass, shark, haze, view) }
    if ridden_id is some(id) { manta.draw_halo(edit pass, rays[id], view) }
    ripples.draw(edit pass, @bay.splashes, view)
  })

  film.develop(frame, light, brightness)
}
