// All of the rays.
import math { tau }
import random { Rng }
import shading { Vec2 }
import ./ray { Course, Ray }
import ./water { Water }

pub type School { pub readonly rays: List<Ray> }

pub fn School.new(ray_count: Size, water: Water, edit rng: Rng) -> School {
  rays = List.filled_by(ray_count, _ => {
    at = water.somewhere(edit rng, margin: 10)
    heading = F32(rng.float()) * tau
    Ray(at, heading, edit rng)
  })

  School { rays }
}

pub fn School.step(edit self, water: Water) {
  for edit ray in @rays {
    ray.swim(Course { toward: water.inside(ray.at + ray.forward() * 12, margin: 10) })
  }
}

pub fn School.stretch(edit self, scale: Vec2) {
  for edit ray in @rays { ray.at = ray.at * scale }
}
