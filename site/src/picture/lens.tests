test "riding closes in on a ray, but never looks beyond the shore" {
  size = vec2(200, 100)
  var lens = Lens {}
  expect lens.camera(size) == Camera2d { top_left: vec2(0, 0), size }

  lens.glide(vec2(120, 98), size, 60)
  camera = lens.camera(size)
  expect (camera.top_left.x + camera.size.x / 2).is_near(120, 0.01) and camera.size.x < 100
  expect (camera.top_left.y + camera.size.y).is_near(100, 0.01)
}
