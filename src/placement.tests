import sim
import ./conduct { Conduct, ConductBook }
import ./directory { Directory, Known }
import ./fake_network { FakeNetwork, FakePeer, Slow, seconds_for, start_network }
import ./history { Response }
import ./leavers { KnownLeavers, Leaving }
import ./limits { Limits }
import ./line { Line, WaitingFiles }
import ./meter { Ledger, Meter }
import ./network { Network }
import ./region_cache { RegionCache }
import ./samples {
  address_of, alias_of, id_of, numbers_of, one_to, only_leaver, parcel_for, peer, usual_policy,
}

with Network = FakeNetwork {},
  Leaving = KnownLeavers.new(only_leaver(255)),
  Known = Directory.new(only_leaver(255)),
  Regions = RegionCache.new(),
  Conduct = ConductBook.new(),
  Meter = Ledger.new(Limits {}),
  Line = WaitingFiles.new()

fn place(parcel: Parcel, policy: Policy) -> Placement {
  var placement = Placement.new(parcel, Frozen.of(policy.named_leavers), policy.copies)
  placement.send_copies(policy)
  placement
}

// The file's key is 0, so a peer's number is its distance.
fn place_file(policy: Policy = usual_policy) -> Placement { place(parcel_for(id_of(0)), policy) }

fn Placement.numbers(self) -> List<Int> { numbers_of(@tally.holders) }

test "a file goes to the nearest peers that lack it, and to no others" {
  start_network(30)
  Network.peers[address_of(2)].files[id_of(0)] = 10
  expect place_file().numbers() == [1, 2, 3]
  expect Set.of(Network.store.calls.map(call => call.args.address))
    == Set.of([address_of(1), address_of(3)])
}

test "full, silent and forgetful peers are replaced by the next nearest" {
  start_network(30)
  Network.peers[address_of(1)].room = 0
  Network.peers[address_of(3)].is_silent = true
  Network.peers[address_of(4)].storing = :forgets
  Network.peers[address_of(5)].storing = :dies
  expect simulate(only: [], () => place_file()).numbers() == [2, 6, 7]
}

test "the lookup widens past more useless peers than one referral names" {
  are_dead = each(false, true)
  start_network(80)
  for number in 1..=50 {
    Network.peers[address_of(number)].room = 0
    Network.peers[address_of(number)].is_silent = are_dead
  }

  expect place_file().numbers() == [51, 52, 53]
}

test "the lookup widens as far as the limit lets it" {
  start_network(200)
  for number in 1..=190 { Network.peers[address_of(number)].room = 0 }
  expect place_file().numbers() == [191, 192, 193]
}

test "a file is offered to all of its peers at once" {
  sim.set_max_delay(0ms)
  start_network(3)
  _ = place_file()

  // Each peer is asked before the upload and after it.
  with Network = Slow {} {
    expect seconds_for(() => { _ = place(parcel_for(id_of(1)), usual_policy) }) == 2
  }
}

test "more copies can be asked for than a lookup's usual width" {
  start_network(40)
  expect place_file(Policy { ..usual_policy, copies: 25 }).numbers() == one_to(25)
}

test "with too few other peers, the file gets what there is and isn't safe" {
  Network.add_group([1, 2, 255])
  Known.note_mentions([peer(255), peer(2)])
  placement = place_file()
  expect placement.numbers() == [1, 2]
  expect not placement.tally.is_safe() and placement.obstacle is none
}

test "a peer with two addresses gets one copy" {
  start_network(4)
  Network.peers[address_of(2)].id = id_of(1)
  expect place_file().numbers() == [1, 3, 4]
  expect Network.store.calls.size == 3
}

test "a peer is used at its other address if a stranger or a leaver has taken over the first" {
  start_network(3)
  Network.peers[alias_of(1)] = FakePeer { id: id_of(1) }
  Known.note_mentions([Contact { id: id_of(1), address: alias_of(1) }])
  first_address = place_file().tally.holders[0].address

  Network.peers[first_address] = FakePeer { id: id_of(each(99, 255)) }
  expect place(parcel_for(id_of(1)), usual_policy).numbers().sorted() == [1, 2, 3]
}

test "nothing is sent after a lookup that hit the limit" {
  start_network(30)
  expect place_file(Policy { ..usual_policy, max_peers: 5 }).obstacle == :too_many_peers
  expect Network.store never called
}

test "widening stops at the limit, though one address has endless identifiers" {
  aliases = List.filled_by(200, i => Contact { id: id_of(i), address: address_of(1) })
  Network.peers[address_of(1)] = FakePeer { id: id_of(1), knows: aliases }
  Known.note_mentions([peer(1)])
  placement = place_file(Policy { ..usual_policy, max_peers: 50 })
  expect placement.numbers() == [1] and placement.obstacle == :too_many_peers
}

test "a file that we can't read isn't offered to every peer" {
  start_network(30)
  Network.peers[address_of(1)].storing = :unreadable
  expect place_file().obstacle == :unreadable
  expect Network.store.calls.size == 3
}

test "a file near an earlier one needs no lookup, and still gets its own nearest peers" {
  start_network(100)
  _ = place_file()
  questions = Network.nearest.calls.size
  expect place(parcel_for(id_of(13)), usual_policy).numbers() == [13, 12, 15]
  expect Network.nearest.calls.size == questions

  // Peers 1 to 20 were asked, which settles 0 to 15 and only a part of 16 to 31.
  expect place(parcel_for(id_of(22)), usual_policy).numbers() == [22, 23, 20]
  expect Network.nearest.calls.size > questions
}

test "a file looks for itself if the peers that it was told of won't do" {
  start_network(100)
  _ = place_file()
  for number in 2..16 { Network.peers[address_of(number)].room = 0 }
  expect place(parcel_for(id_of(13)), usual_policy).numbers() == [1, 29, 28]
}

test "a peer that has taken over another's address is offered the file in its own right" {
  start_network(3)
  _ = place_file()
  Network.peers[address_of(2)] = FakePeer { id: id_of(9) }
  expect place(parcel_for(id_of(1)), usual_policy).numbers() == [1, 3, 9]
}

test "a file isn't placed by an earlier lookup once a nearer peer has turned up" {
  Network.add_group([4, 5, 6])
  Known.note_mentions([peer(4)])
  _ = place_file()

  Network.add(1, [4])
  _ = questions.ask_nearest(address_of(1), id_of(200), 20)
  expect place(parcel_for(id_of(1)), usual_policy).numbers() == [1, 5, 4]
}

// ## A peer that gets a second turn

// The file needs one copy, and the only peer has two addresses.
fn start_lone_peer() -> Placement {
  start_network(1)
  Network.add_alias(1)
  Placement.new(parcel_for(id_of(0)), Frozen.of(usual_policy.named_leavers), 1)
}

// As if the holders had been silent at the last checks.
fn Placement.lose_holders(edit self) { expect @drop_lost(Set(), Set()) }

fn Placement.last_response(self) -> Response? { @history_with(id_of(1)).latest }

test "a holder whose upload ran out of time isn't said to be held back when it loses the file" {
  var placement = start_lone_peer()
  Network.store.answer_next(:ok(:out_of_time))
  Network.holds.answer_next(:ok(tally.Receipt { id: id_of(1), key: id_of(0), size: none }))
  Network.peers[address_of(1)].files[id_of(0)] = 10
  placement.send_copies(usual_policy)
  expect placement.last_response() == :confirmed(:sent)

  placement.lose_holders()
  Network.peers[address_of(1)].files.clear()
  placement.send_copies(usual_policy)
  expect placement.last_response() == :lost_it and placement.held_back_by is none
}

test "a copy that's confirmed again at another address only counts as sent if it did before" {
  is_confirmed_at_once = each(true, false)
  var placement = start_lone_peer()
  if not is_confirmed_at_once { Network.peers[address_of(1)].storing = :forgets }
  placement.send_copies(usual_policy)
  Network.peers[address_of(1)].files[id_of(0)] = 10
  placement.count_existing_copies(usual_policy)

  placement.lose_holders()
  placement.send_copies(usual_policy)
  expect placement.numbers() == [1] and Network.arrivals.size == 1
  expect (placement.last_response() == :confirmed(:sent)) == is_confirmed_at_once
}

test "when our file can't be read, another with the same bytes gets three tries of its own" {
  var placement = start_lone_peer()
  placement.add_spare(parcel_for(id_of(0)))
  Network.store.answer_next(:ok(:put_off))
  Network.store.answer_next(:ok(:unreadable))
  Network.peers[address_of(1)].storing = :is_busy
  placement.send_copies(usual_policy)

  expect placement.switch_to_spare()
  placement.send_copies(usual_policy)
  expect Network.arrivals.size == 3
}
