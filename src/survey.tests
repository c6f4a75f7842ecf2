import ./directory { Directory, Known }
import ./fake_network { FakeNetwork, start_network }
import ./leavers { KnownLeavers }
import ./network { Network }
import ./region_cache { RegionCache }
import ./samples { address_of, id_of, numbers_of, one_to, only_leaver, usual_policy }

with Network = FakeNetwork {},
  Leaving = KnownLeavers.new(only_leaver(255)),
  Known = Directory.new(only_leaver(255)),
  Regions = RegionCache.new()

// The key is 0, so a peer's number is its distance.
fn numbers_answering(policy: Policy = usual_policy) -> List<Int>? {
  numbers_of((try ask_around(id_of(0), policy)).map(answer => answer.peer))
}

test "just the 20 nearest are asked, or as many as the copies, or all that there are" {
  (peers, copies, asked) = each((100, 3, 20), (100, 20, 20), (100, 45, 45), (21, 3, 20), (7, 3, 7))
  start_network(peers)
  expect numbers_answering(Policy { ..usual_policy, copies }) == one_to(asked)
  expect Network.holds.calls.size == asked
}

test "the dead, a leaver and a peer's second address take up no places" {
  start_network(100)
  for number in 1..=30 { Network.peers[address_of(number)].is_silent = true }
  Network.peers[address_of(31)].id = id_of(255)
  Network.peers[address_of(32)].next_id = id_of(255)
  Network.peers[address_of(34)].id = id_of(33)
  expect numbers_answering() == [33] + one_to(53)[34..]
}

test "a peer that has died since the lookup gives its place to the next" {
  start_network(30)
  _ = numbers_answering()
  Network.peers[address_of(1)].is_silent = true
  expect numbers_answering() == one_to(21)[1..]
}

test "nearby files share their lookups, in a small network or a large one" {
  start_network(each(7, 200))
  for number in [2, 3, 4, 5, 6] { Network.peers[address_of(number)].is_silent = true }
  _ = numbers_answering()
  questions = Network.nearest.calls.size
  for key in 1..16 { _ = ask_around(id_of(key), usual_policy) }
  expect Network.nearest.calls.size == questions
}

test "under --max-peers, those that a finished lookup reached are asked" {
  start_network(100)
  Network.peers[address_of(1)].is_silent = true
  expect numbers_answering(Policy { ..usual_policy, max_peers: 5 }) is none
  expect numbers_answering(Policy { ..usual_policy, max_peers: 20 }) == one_to(20)[1..]
}
