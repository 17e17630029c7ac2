// Draws the bay, from the bottom up.
import browser
import gpu
import graphics { Frame }
import shading { Camera2d, Vec2, black }
import ../engine { Snapshot }
import ./glow
import ./manta
import ./view { View }

pub fn draw(canvas: HTMLCanvasElement, bay: Snapshot, lag: F32) {
  var frame = Frame.new(canvas)
  camera = Camera2d { top_left: Vec2.zero(), size: bay.water.size }
  view = View {
    camera,
    bay_size: bay.water.size,
    pixel: camera.size.y / F32(frame.height),
    lag,
    sway: bay.water.cycle(600),
  }

  specks = gpu.Buffer.of(bay.specks)
  rays = gpu.Buffer.of(bay.rays.map(ray => ray.after(-lag)))
  haze = glow.map_haze(edit frame, specks, view)
  frame.render_to_screen(black, (edit pass) => {
    pass.camera = camera
    pass.fill(pixel => glow.haze_color(haze.sample(pixel.position_2d() / view.bay_size)))
    glow.draw_specks(edit pass, specks, view)
    manta.draw(edit pass, rays, haze, view)
  })
}
