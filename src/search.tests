import sim
import ./directory { Directory }
import ./fake_network { FakeNetwork, Slow, seconds_for }
import ./leavers { KnownLeavers, Leaving }
import ./network { Network }
import ./samples { id_of, numbers_of, one_to, only_leaver, peer, usual_policy }

with Network = FakeNetwork {},
  Leaving = KnownLeavers.new(only_leaver(255)),
  Known = Directory.new(only_leaver(255))

test "in any order of tasks, a lookup follows referrals to the nearest living peers" {
  Network.add(128, [64, 129])
  Network.add(64, [128, 32, 3])
  Network.add(32, [64, 1, 2])
  Network.add_group([1, 2, 4])
  Known.note_mentions([peer(128)])

  found = simulate(only: [], () => look_up(id_of(0), 4, usual_policy))
  expect found.is_complete()
  expect numbers_of(found.living()) == [1, 2, 4]
}

test "a lookup asks as many peers at a time as it may, and no more" {
  sim.set_max_delay(0ms)
  numbers = one_to(12)
  Network.add_group(numbers)
  Known.note_mentions(numbers.map(number => peer(number)))

  parallel = each(1, 3, 4)
  with Network = Slow {} {
    expect seconds_for(() => {
      _ = look_up(id_of(0), 20, Policy { ..usual_policy, parallel })
    }) == 12 / parallel
  }
}

test "the other questions go on while a silent peer is waited for" {
  sim.set_max_delay(0ms)
  numbers = List.filled_by(18, i => i + 2)
  Network.add_group(numbers)
  Known.note_mentions([peer(1)] + numbers.map(number => peer(number)))

  // The two tries of peer 1 take 10 s, in which the other two askers get through the rest.
  with Network = Slow {} {
    expect seconds_for(() => { _ = look_up(id_of(0), 20, usual_policy) }) == 10
  }
}

test "a lookup starts from what an earlier one discovered" {
  Network.add(128, [64])
  Network.add(64, [2])
  Network.add_group([2, 3])
  Known.note_mentions([peer(128)])
  _ = look_up(id_of(0), 2, usual_policy)
  expect Network.nearest.calls.size == 4

  expect numbers_of(look_up(id_of(1), 2, usual_policy).living()) == [3, 2]
  expect Network.nearest.calls.size == 6
}
