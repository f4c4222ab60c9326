import random

test "each chain comes back as it was added, whatever is added later" {
  var rng = random.new(1)
  for _ in 0..200 {
    var store = ChainStore.new(6), added = List<List<Size>>()
    for number in 0..20 {
      var chain: List<Size> = [0, 1, 2, 3, 4, 5]
      rng.shuffle(edit chain)
      chain.truncate(1 + rng.below(6))
      expect store.add(chain) == number
      added.push(chain)
    }

    expect List.filled_by(20, number => store.write_out(number)) == added
  }
}

test "chains that go the same way share their steps, even if they end differently" {
  var store = ChainStore.new(6)
  chains: List<List<Size>> = [[3, 2, 0], [4, 3, 2, 0], [5, 4, 3, 2, 1]]
  for chain in chains { _ = store.add(chain) }
  expect store.handovers.map(own => own.size) == [0, 0, 2, 1, 1, 1]
}
