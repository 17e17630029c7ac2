import random
import shading { vec2 }

const lake = Water { size: vec2(120, 60) }

test "a survey finds how thick the water is, right up to the shore" {
  // There are two specks to the square unit in the west half, and none in the east.
  places = List.filled_by(7200, k => vec2(F32(k % 120) / 2 + 0.25, F32(k / 120) + 0.5))
  survey = Survey(places, lake.size)
  expect survey.average == 1
  for place in [vec2(30, 30), vec2(1, 1), vec2(45, 59), vec2(-9, 70)] {
    expect survey.thickness_at(place) == 2
  }

  expect survey.thickness_at(vec2(58, 30)).is_near(1.2, 0.001)
  expect survey.thickness_at(vec2(75, 30)) == 0
}

test "a bright lantern promises food near it, and nowhere else" {
  var rng = random.new(1)
  plain = Survey(List.filled_by(7200, _ => lake.somewhere(edit rng)), lake.size)
  var lit = copy plain
  lit.count_on(Lantern { at: vec2(30, 30), fuel: 1, glow: 1 }, lake)
  expect lit.thickness_at(vec2(30, 30)).is_near(plain.thickness_at(vec2(30, 30)) + 5, 0.001)
  expect lit.thickness_at(vec2(54, 30)) == plain.thickness_at(vec2(54, 30))
  expect lit.average == plain.average
}

// Four specks to the square unit, evenly spread over a bay whose size is given in halves of a unit.
fn even_survey(columns: Size, rows: Size) -> Survey {
  places =
    List.filled_by(columns * rows, k => vec2(F32(k % columns) + 0.5, F32(k / columns) + 0.5) / 2)
  Survey(places, vec2(F32(columns), F32(rows)) / 2)
}

test "the far corner is as thick as the near one, in a bay that isn't a whole number of tiles" {
  expect even_survey(349, 218).thickness_at(vec2(174, 108)).is_near(4, 0.001)
}

test "even water is found to be even, everywhere in a bay of any size" (columns: u8, rows: u8) {
  survey = even_survey(Int(columns) + 1, Int(rows) + 1)
  expect survey.average.is_near(4, 0.001)
  expect survey.thickness.values.all(thickness => thickness.is_near(4, 0.001))
}
