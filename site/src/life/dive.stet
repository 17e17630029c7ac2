// A chain that has left the bay, and can still be seen sinking. Nothing else knows that it's there,
// so it can't feed, be joined or be startled.
import shading { Vec2 }
import ./member { Member }
import ./ray { Course, seconds_to_the_deep }
import ./roaming { shore_margin }
import ./water { Water, steps_a_second }

// `line` begins with the leader.
pub type Dive { pub readonly line: List<Member>, steps_left: Int }

// A newcomer that was still rising sinks from where it had got to.
pub fn Dive.new(take line: List<Member>) -> Dive {
  for edit diver in line {
    diver.ray.sinking = (1 - diver.ray.depth) / seconds_to_the_deep
  }

  Dive { line, steps_left: seconds_to_the_deep * steps_a_second }
}

pub fn Dive.is_over(self) -> Bool { @steps_left <= 0 }

pub fn Dive.swim(edit self, water: Water) {
  @steps_left -= 1
  for place in 0..@line.size {
    ray = @line[place].ray
    course = if place == 0 {
      Course { toward: water.inside(ray.at + ray.forward() * 12, margin: shore_margin) }
    } else {
      @line[place - 1].track.follow(@line[place - 1].ray, ray)
    }

    @line[place].swim(course, water)
  }
}

// `water` has its new size.
pub fn Dive.stretch(edit self, scale: Vec2, water: Water) {
  for edit diver in @line { diver.stretch(scale, water) }
}
