// A limit that holds no ray back, for tests that aren't about limits.
pub const no_limit: Size = 1 << 56

const well_fed = Mood { recent_catch: 90, expected_alone: 40, is_startled: false }
const hungry = Mood { recent_catch: 39, expected_alone: 40, is_startled: false }
const startled = Mood { ..well_fed, is_startled: true }

// Ray 0 leads, and the others follow in order.
fn line_of(count: Size) -> Chains {
  var chains = Chains(count)
  for ray in 1..count { _ = chains.join(ray, ray - 1, no_limit) }
  chains
}

test "a ray that catches as much as it expects stays" {
  var chains = line_of(3)
  expect not chains.leave(2, well_fed)
  expect not chains.leave(2, Mood { ..hungry, recent_catch: 40 })
  expect chains.length(0) == 3
}

test "the chain closes up behind a hungry ray" {
  var chains = line_of(4)
  expect chains.leave(1, hungry)
  expect chains.links.map(link => link.ahead) == [none, none, some(0), some(2)]
  expect (chains.length(0), chains.length(1)) == (3, 1)
}

test "the second ray takes over from a startled leader" {
  var chains = line_of(3)
  expect chains.leave(0, startled)
  expect chains.is_leader(1) and chains.are_together(1, 2) and not chains.are_together(0, 1)
}

test "a ray can't cut in, or follow its own tail" {
  var chains = Chains(3)
  expect chains.join(1, 0, no_limit)
  expect not chains.join(2, 0, no_limit)
  expect not chains.join(0, 1, no_limit)
  expect not chains.join(2, 2, no_limit)
}

test "a chain may be as long as the limit, counting the followers that a leader brings" {
  var chains = Chains(5)
  expect chains.join(1, 0, no_limit) and chains.join(2, 1, no_limit) and chains.join(4, 3, no_limit)
  before = copy chains
  expect not chains.join(3, 2, limit: 4) and chains == before
  expect chains.join(3, 2, limit: 5) and chains.length(0) == 5
}

test "the other chains are renumbered, and otherwise untouched, when one is removed" {
  var chains = Chains(6)
  expect chains.join(0, 3, no_limit) and chains.join(2, 5, no_limit) and chains.join(4, 2, no_limit)
  expect chains.remove_chain(0) == [1, 2, 4, 5]
  chains.add_ray()
  expect chains.links.map(link => link.ahead) == [none, some(3), some(1), none, none]
  expect List.filled_by(5, ray => chains.length(ray)) == [1, 3, 3, 3, 1]
}

test "the longest chain that fits is found, if there is one" {
  var chains = Chains(5)
  expect chains.join(1, 0, no_limit) and chains.join(3, 2, no_limit) and chains.join(4, 3, no_limit)
  lengths = [0, 1, 2, 3, 9].map(room => chains.longest_within(room).map(ray => chains.length(ray)))
  expect lengths == [none, none, some(2), some(3), some(3)]
}

type Few = Int where 0 <= it < 5
type Limit = Int where 2 <= it <= 6
type Move = join(Few, Few, Limit) | leave(Few, Bool)

test "the links agree with plain lists of rays" (moves: List<Move>) {
  var chains = Chains(5)
  var lines: List<List<Int>> = [[0], [1], [2], [3], [4]]
  for move in moves {
    match move {
      :join(leader, tail, limit) => {
        _ = chains.join(leader, tail, limit: limit)
        back = lines.find_where(line => line.first() == leader) else continue
        front = lines.find_where(line => line.last() == tail) else continue
        if front != back and lines[front].size + lines[back].size <= limit {
          lines[front] = lines[front] + lines[back]
          lines.remove(back)
        }
      }
      :leave(ray, is_hungry) => {
        _ = chains.leave(ray, if is_hungry { hungry } else { well_fed })
        if is_hungry {
          for edit line in lines { line.retain(other => other != ray) }
          lines.push([ray])
        }
      }
    }
  }

  for line in lines {
    for place, ray in line {
      expect chains.links[ray].place == place and chains.length(ray) == line.size
      expect if place == 0 {
        chains.is_leader(ray)
      } else {
        chains.links[ray].ahead == line[place - 1]
      }

      expect chains.is_tail(ray) == (place == line.size - 1)
    }
  }
}
