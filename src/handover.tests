import sim
import ./fake_network { FakeNetwork, Slow, seconds_for }
import ./network { Network }
import ./samples { address_of, id_of, numbers_of, parcel_for, usual_policy }

with Network = FakeNetwork {}

fn hand_over_keys(keys: [Int], policy: Policy = usual_policy) -> Outcome {
  hand_over(keys.map(key => parcel_for(id_of(key))), [address_of(1)], policy)
}

fn Outcome.holders_of(self, key: Int) -> List<Int> {
  numbers_of(@placements[id_of(key)].tally.holders)
}

test "with no files, nobody is called" {
  expect hand_over_keys([]).placements.is_empty()
  expect Network.nearest never called
}

test "with no living seed, no file has a holder" {
  outcome = hand_over_keys([0])
  expect outcome.holders_of(0).is_empty()
  expect outcome.living_peers == 0 and outcome.silent_addresses == 1
}

test "files with the same bytes are sent once" {
  Network.add_group([1, 2, 3, 4])
  expect hand_over_keys([0, 0]).holders_of(0) == [1, 2, 3]
  expect Network.store.calls.size == 3
}

test "as many files are worked on at a time as there are jobs" {
  sim.set_max_delay(0ms)
  Network.add(1, [])
  jobs = each(1, 2, 4)

  // Each file takes two questions. The greeting, the first lookups and the roll call take one each.
  with Network = Slow {} {
    expect seconds_for(() => {
      _ = hand_over_keys([1, 2, 3, 4], Policy { ..usual_policy, copies: 1, jobs })
    }) == 3 + 8 / jobs
  }
}

test "in any order, files that race for a peer's last room all end up safe" {
  Network.add_group([1, 2, 3, 4])
  Network.peers[address_of(1)].room = 10
  outcome = simulate(only: [], () => hand_over_keys([0, 1, 8]))

  expect Network.peers[address_of(1)].files.size == 1
  for key in [0, 1, 8] {
    expect outcome.holders_of(key).size == 3
    for number in outcome.holders_of(key) {
      expect Network.peers[address_of(number)].files.has(id_of(key))
    }
  }
}

test "a holder that leaves after it has confirmed is replaced" {
  Network.add_group([1, 2, 3, 4])
  Network.peers[address_of(2)].storing = :confirms_and_dies
  expect hand_over_keys([0]).holders_of(0) == [1, 3, 4]
}

test "if holders keep leaving, the run ends, and none of them counts" {
  Network.add_group([1, 2, 3, 4, 5, 6])
  for number in 1..=6 {
    Network.peers[address_of(number)].storing = :confirms_and_dies
  }

  expect hand_over_keys([0], Policy { ..usual_policy, copies: 1 }).holders_of(0).is_empty()
  expect Network.store.calls.size == 3
}

test "the leaving peer will do as the only seed, though its nearest neighbor is dead" {
  Network.add(255, [254, 1])
  Network.add_group([1, 2, 3])
  outcome = hand_over([parcel_for(id_of(0))], [address_of(255)], usual_policy)
  expect outcome.holders_of(0) == [1, 2, 3]
  expect outcome.living_peers == 3
}
