import random

fn naming(first: [Size]) -> Choices { Choices { first, all: first } }

test "a loop falls back just when its way out has no room" {
  choices = [naming([1, 3]), naming([2]), naming([0]), naming([])]
  var fallbacks = Fallbacks.new(choices)
  expect not fallbacks.falls_back([0, 0, 0, 5], 0, 5)
  expect not fallbacks.falls_back([0, 0, 0, 5], 2, 5)
  expect fallbacks.falls_back([0, 0, 0, 4], 1, 5)
  expect not fallbacks.falls_back([0, 0, 0, 4], 1, 4)
}

// Everyone to whom a chain of first choices leads from the start.
fn reached(choices: [Choices], start: Size) -> List<Size> {
  var found: List<Size> = [start]
  for at in 0..choices.size {
    member = found.get(at) else break
    for proxy in choices[member].first { found.push_unique(proxy) }
  }

  found
}

test "as the rooms shrink, every answer is the one that a fresh search would give" {
  var rng = random.new(1)
  for _ in 0..500 {
    size = 1 + rng.below(14)
    choices = List.filled_by(size, _ => naming(List.filled_by(rng.below(4), _ => rng.below(size))))
    var rooms = List.filled_by(size, _ => if rng.below(4) == 0 { rng.below(9) } else { 0 })
    var fallbacks = Fallbacks.new(choices)
    for _ in 0..30 {
      start = rng.below(size)
      weight = 1 + rng.below(8)
      expect fallbacks.falls_back(rooms, start, weight)
        == reached(choices, start).all(member => rooms[member] < weight)

      filling = rng.below(size)
      rooms[filling] = max(rooms[filling] - rng.below(3), 0)
    }
  }
}
