// How thick the plankton is across the bay, as the rays judge it. They sense whole patches, and
// not single specks or lanes. A thickness is a number of specks to the square unit.
import shading { Vec2, smoothstep }
import ./lanterns { Lantern }
import ./tiles { Tiles, tile_width }
import ./water { Water }

// Each tile is averaged with those that are this near.
const blur: F32 = 8

pub type Survey { thickness: Tiles<F32>, pub readonly average: F32 }

pub fn Survey.new(places: [Vec2], bay_size: Vec2) -> Survey {
  var counts = Tiles.filled(bay_size, F32(0))
  for place in places { counts.at(place) += 1 }
  var thickness = Tiles.filled(bay_size, F32(0))
  for tile in 0..counts.values.size {
    around = counts.around(counts.center_of(tile), blur)
    area = around.sum(near => counts.area_of(near, bay_size))
    thickness.values[tile] = around.sum(near => counts.values[near]) / area
  }

  Survey { thickness, average: F32(places.size) / (bay_size.x * bay_size.y) }
}

// Rays have learned that a lantern means food, so they set out before the plankton has gathered.
pub fn Survey.count_on(edit self, lantern: Lantern, water: Water) {
  patch = lantern.patch(water)
  for tile in @thickness.around(patch, 20) {
    nearness = smoothstep(20, 0, (@thickness.center_of(tile) - patch).length())
    @thickness.values[tile] += @average * 5 * nearness * lantern.glow.powi(2)
  }
}

pub fn Survey.thickness_at(self, place: Vec2) -> F32 { @thickness.at(place) }

// The place that scores highest, given where it is and how thick it is.
pub fn Survey.best(self, score: fn(Vec2, F32) -> F32) -> Vec2 {
  var best = Vec2.zero(), best_score = -F32.infinity()
  for tile, thickness in @thickness.values {
    place = @thickness.center_of(tile)
    points = score(place, thickness)
    if points > best_score { (best, best_score) = (place, points) }
  }

  best
}

// The middle of the patch that a place is in.
pub fn Survey.heart_of(self, place: Vec2) -> Vec2 {
  var heart = place
  for _ in 0..3 {
    var pull = Vec2.zero(), weight: F32 = 0.001
    for tile in @thickness.around(heart, 16) {
      surplus = max(@thickness.values[tile] - @average, 0)
      pull += (@thickness.center_of(tile) - heart) * surplus
      weight += surplus
    }

    heart += pull / weight
  }

  heart
}
