// All of the rays.
import math { tau }
import random { Rng }
import shading { Vec2 }
import ./ray { Ray }
import ./roaming
import ./survey { Survey }
import ./water { Water, steps_a_second }

pub type School { pub readonly rays: List<Ray>, goals: List<Vec2> }

pub fn School.new(ray_count: Size, water: Water, edit rng: Rng) -> School {
  rays = List.filled_by(ray_count, _ => {
    at = water.somewhere(edit rng, margin: 10)
    heading = F32(rng.float()) * tau
    Ray(at, heading, edit rng)
  })

  School { rays, goals: rays.map(ray => ray.at) }
}

pub fn School.step(edit self, survey: Survey, water: Water) {
  for id in 0..@rays.size {
    // The rays take turns to think, so that no step is slow.
    if (water.steps + id) % steps_a_second == 0 {
      @goals[id] = roaming.choose_goal(@rays[id], @goals, survey, water)
    }

    course = roaming.meander(@rays[id], @goals[id], water)
    @rays[id].swim(course)
  }
}

pub fn School.stretch(edit self, scale: Vec2) {
  for edit ray in @rays { ray.at = ray.at * scale }
}
