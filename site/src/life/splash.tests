import shading { vec2 }

test "a splash's scare spreads from where it fell, to 22 units at most, and then dies away" {
  var splashes: List<Splash> = [Splash { at: vec2(40, 30) }], radii = List<F32>()
  for _ in 0..75 {
    spread(edit splashes)
    scare = splashes.first()?.scare() else continue
    expect scare.at == vec2(40, 30) and scare.radius > (radii.last() else 0)
    radii.push(scare.radius)
  }

  expect radii[0] < 1.5 and 21 < radii[radii.size - 1] <= 22
  expect splashes.is_empty()
}
