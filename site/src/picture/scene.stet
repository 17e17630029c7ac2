// Draws the bay, from the bottom up.
import browser
import gpu
import graphics { Frame }
import shading { Camera2d, Vec2, transparent }
import ../engine { Snapshot }
import ./film
import ./glow { Haze }
import ./lamplight
import ./manta
import ./ribbons
import ./ripples
import ./seabed
import ./view { View }

pub fn draw(canvas: HTMLCanvasElement, bay: Snapshot, lag: F32) {
  var frame = Frame.new(canvas)
  camera = Camera2d { top_left: Vec2.zero(), size: bay.water.size }
  view = View {
    camera,
    bay_size: bay.water.size,
    pixel: camera.size.y / F32(frame.height),
    lag,
    sway: bay.water.cycle(600),
  }

  specks = gpu.Buffer.of(bay.specks)
  rays = gpu.Buffer.of(bay.rays.map(ray => ray.after(-lag)))
  haze = Haze(edit frame, specks, view)
  scene = frame.render_to_texture(frame.width, frame.height, transparent, (edit pass) => {
    pass.camera = camera
    pass.fill(
      pixel => seabed.color_at(pixel.position_2d(), view) + haze.color_at(pixel.position_2d())
    )
    glow.draw_sparks(edit pass, specks, view)
    lamplight.draw(edit pass, bay.lanterns, view)
    ribbons.draw(edit pass, rays, gpu.Buffer.of(bay.marks), view)
    manta.draw(edit pass, rays, haze, view)
    ripples.draw(edit pass, bay.splashes, view)
  })

  film.develop(frame, scene)
}
