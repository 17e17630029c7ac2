import shading { vec2 }

const lake = Water { size: vec2(200, 100) }
const west = vec2(50, 50)
const east = vec2(150, 50)

fn goal_between(west_count: Size, east_count: Size, rivals: [Vec2]) -> Vec2 {
  survey = Survey(List.filled(west_count, west) + List.filled(east_count, east), lake.size)
  choose_goal(Ray { at: vec2(100, 80), heading: -1.57 }, rivals, survey, lake)
}

test "a ray heads for the thicker patch" {
  expect (goal_between(900, 600, []) - west).length() < 14
  expect (goal_between(600, 900, []) - east).length() < 14
}

test "a ray leaves a crowded patch to those who are there" {
  expect (goal_between(900, 600, List.filled(12, west)) - east).length() < 14
}

test "with nothing to eat, a ray still has somewhere to go" {
  goal = goal_between(0, 0, [])
  expect lake.inside(goal, margin: shore_margin) == goal
}

test "a ray veers around a stranger in its way" {
  ray = Ray { at: vec2(100, 50), heading: 0 }
  expect meander(ray, vec2(109, 50), [], lake).toward.y == 50
  expect meander(ray, vec2(109, 50), [Ray { at: vec2(106, 52), heading: 3 }], lake).toward.y < 46
}

test "of two rays in one lane, only the one behind gives way" {
  (front, back) = (Ray { at: vec2(103, 51), heading: 0 }, Ray { at: vec2(100, 50), heading: 0 })
  course = Course { toward: vec2(120, 50) }
  expect give_way(back, course, [front]).speed < course.speed
  expect give_way(front, course, [back]) == course
}

test "rays that swim abreast edge apart, but not from one that's crossing or clear" {
  (ray, course) = (Ray { at: vec2(100, 50), heading: 0 }, Course { toward: vec2(110, 50) })
  beside = Ray { at: vec2(100, 52), heading: 0 }
  expect sidestep(ray, course, [beside], lake).toward.y < 47
  expect sidestep(beside, Course { toward: vec2(110, 52) }, [ray], lake).toward.y > 55
  expect sidestep(ray, course, [Ray { ..beside, heading: 1.5 }], lake) == course
  expect sidestep(ray, course, [Ray { ..beside, at: vec2(100, 57) }], lake) == course
}
