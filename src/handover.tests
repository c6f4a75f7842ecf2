import random
import sha256
import sim
import ./contact { Contact }
import ./fake_network { FakeNetwork, FakePeer, Metered, Slow, Storing, plain_distance, seconds_for }
import ./leavers { NamedLeavers }
import ./limits { ByteCount, Limits }
import ./line { Line, WaitingFiles }
import ./meter { Ledger, Meter }
import ./network { Network }
import ./sample_run { file_holding, run_on }
import ./samples {
  FewCopies, address_of, alias_of, id_of, number_of, numbers_of, one_to, only_leaver, parcel_for,
  usual_policy,
}

with Network = FakeNetwork {}, Meter = Ledger.new(Limits {}), Line = WaitingFiles.new()

fn hand_over_keys(keys: [Int], policy: Policy = usual_policy) -> Outcome {
  hand_over(keys.map(key => parcel_for(id_of(key))), [address_of(1)], policy)
}

fn Outcome.holders_of(self, key: Int) -> List<Int> {
  numbers_of(@placements[id_of(key)].tally.holders)
}

test "with no files, nobody is called" {
  expect hand_over_keys([]).placements.is_empty()
  expect Network.nearest never called
}

test "with no living seed, no file has a holder" {
  outcome = hand_over_keys([0])
  expect outcome.holders_of(0).is_empty()
  expect outcome.living_peers == 0 and outcome.silent_addresses == 1
}

test "files with the same bytes are sent once" {
  Network.add_group([1, 2, 3, 4])
  expect hand_over_keys([0, 0]).holders_of(0) == [1, 2, 3]
  expect Network.store.calls.size == 3
}

test "files whose keys differ only in the last bit are both handed over" {
  Network.add_group([1, 2, 3])
  parcels = [parcel_for(Id { words: [0, 0, 0, 0] }), parcel_for(Id { words: [0, 0, 0, 1] })]
  _ = hand_over(parcels, [address_of(1)], usual_policy)
  expect Network.peers.all((_, there) => there.files.size == 2)
}

test "as many files are worked on at a time as there are jobs" {
  sim.set_max_delay(0ms)
  Network.add(1, [])
  jobs = each(1, 2, 4)

  // A file takes three questions. The greeting, the first lookups and the roll call take one each.
  with Network = Slow {} {
    expect seconds_for(() => {
      _ = hand_over_keys([1, 2, 3, 4], Policy { ..usual_policy, copies: 1, jobs })
    }) == 3 + 12 / jobs
  }
}

test "in any order, files that race for a peer's last room all end up safe" {
  Network.add_group([1, 2, 3, 4])
  Network.peers[address_of(1)].room = 10
  outcome = simulate(only: [], () => hand_over_keys([0, 1, 8]))

  expect Network.peers[address_of(1)].files.size == 1
  for key in [0, 1, 8] {
    expect outcome.holders_of(key).size == 3
    for number in outcome.holders_of(key) {
      expect Network.peers[address_of(number)].files.has(id_of(key))
    }
  }
}

test "a holder that leaves after it has confirmed is replaced" {
  Network.add_group([1, 2, 3, 4])
  Network.peers[address_of(2)].storing = :confirms_and_dies
  expect hand_over_keys([0]).holders_of(0) == [1, 3, 4]
}

test "a holder that drops a file to make room for the next is replaced" {
  Network.add_group([1, 2])
  Network.peers[address_of(1)].storing = :evicts
  outcome = hand_over_keys([0, 1], Policy { ..usual_policy, copies: 1, jobs: 1 })
  expect outcome.holders_of(0) == [2] and outcome.holders_of(1) == [1]
}

test "a holder doesn't count once another peer answers at its address" {
  // The newcomer is a stranger, another of the file's holders, or the leaver.
  newcomer = each(99, 1, 255)
  Network.add_group([1, 2, 3, 4])
  Network.peers[address_of(2)].successor = id_of(newcomer)
  expect hand_over_keys([0]).holders_of(0) == [1, 3, 4]
}

test "the peer that takes over a holder's address counts once it has the file itself" {
  Network.add_group([1, 2, 3])
  Network.peers[address_of(2)].successor = id_of(99)
  expect hand_over_keys([0]).holders_of(0) == [1, 3, 99]
  expect Network.peers[address_of(2)].files.has(id_of(0))
}

test "a holder that has moved to another address doesn't count at the old one" {
  Network.add_group([1, 2, 3, 4])
  Network.peers[address_of(2)].successor = id_of(99)
  Network.peers[address_of(3)].successor = id_of(2)
  outcome = hand_over_keys([0], Policy { ..usual_policy, copies: 4 })
  for holder in outcome.placements[id_of(0)].tally.holders {
    there = Network.peers[holder.address]
    expect there.id == holder.id and there.files.has(id_of(0))
  }
}

test "every holder of every file is checked, however early it confirmed" {
  Network.add_group([1, 2, 3, 4, 16, 17, 18, 19])
  (departing, first, second) = each(
    (1, [2, 3, 4], [16, 17, 18]),
    (3, [1, 2, 4], [16, 17, 18]),
    (16, [1, 2, 3], [17, 18, 19]),
    (18, [1, 2, 3], [16, 17, 19]),
  )
  Network.peers[address_of(departing)].storing = :confirms_and_dies
  outcome = hand_over_keys([0, 16], Policy { ..usual_policy, jobs: 1 })
  expect outcome.holders_of(0) == first and outcome.holders_of(16) == second
}

test "a file that was safe after one round is checked again after the next" {
  Network.add_group([1, 2, 3])
  Network.peers[address_of(1)].storing = :confirms_and_dies

  // Peer 2 leaves while file 1 is being placed again, when only file 2 still counts on it.
  (outcome, _) = tasks.all(
    () => {
      with Network = Slow {} { hand_over_keys([1, 2], Policy { ..usual_policy, copies: 1 }) }
    },
    () => {
      while Network.store.calls.size < 3 { _ = tasks.sleep(100ms) }
      Network.peers[address_of(2)].is_silent = true
    },
  )
  expect outcome.holders_of(1) == [3] and outcome.holders_of(2) == [3]
}

test "a holder that leaves while other copies are being confirmed again is replaced" {
  Network.add_group([1, 2])
  policy = Policy { ..usual_policy, copies: 1, jobs: 1 }

  // Four questions place the two files, and the fifth confirms the first again.
  (outcome, _) = tasks.all(
    () => {
      with Network = Slow {} { hand_over_keys([1, 2], policy) }
    },
    () => {
      while Network.holds.calls.size < 5 { _ = tasks.sleep(100ms) }
      Network.peers[address_of(1)].is_silent = true
    },
  )
  expect outcome.holders_of(1) == [2]
}

test "if holders keep leaving, the run ends, and none of them counts" {
  Network.add_group([1, 2, 3, 4, 5, 6])
  for number in 1..=6 {
    Network.peers[address_of(number)].storing = :confirms_and_dies
  }

  expect hand_over_keys([0], Policy { ..usual_policy, copies: 1 }).holders_of(0).is_empty()
  expect Network.store.calls.size == 3
}

test "the leaving peer will do as the only seed, though its nearest neighbor is dead" {
  Network.add(255, [254, 1])
  Network.add_group([1, 2, 3])
  outcome = hand_over([parcel_for(id_of(0))], [address_of(255)], usual_policy)
  expect outcome.holders_of(0) == [1, 2, 3]
  expect outcome.living_peers == 3
}

test "the leaving machine doesn't count after it has restarted under another identifier" {
  Network.add_group([1, 2, 255])
  Network.peers[address_of(255)].files[id_of(0)] = 10
  Network.peers[address_of(255)].next_id = id_of(3)
  outcome = hand_over([parcel_for(id_of(0))], [address_of(255)], usual_policy)
  expect outcome.holders_of(0) == [1, 2]
  expect outcome.living_peers == 2
}

test "a peer with two addresses is one peer that answered" {
  Network.add_group([1, 2, 3])
  Network.peers[address_of(3)].id = id_of(1)
  expect hand_over_keys([0]).living_peers == 2
}

// ## With a limit

fn hand_over_within(max_upload: Size, parcels: [Parcel], policy: Policy = usual_policy) -> Outcome {
  limits = Limits { max_upload: ByteCount { bytes: max_upload } }
  with Meter = Ledger.new(limits), Network = Metered {} {
    hand_over(parcels, [address_of(1)], Policy { ..policy, limits })
  }
}

test "a copy is found on the twentieth nearest peer, but not on the next" {
  (holder, found) = each((20, true), (21, false))
  Network.add_group(one_to(60))
  Network.peers[address_of(holder)].files[id_of(0)] = 10
  expect hand_over_within(0, [parcel_for(id_of(0))]).holders_of(0).has(holder) == found
}

test "a lost holder is replaced only if the limit allows it" {
  (limit, holders) = each((39, [1, 3][..]), (40, [1, 3, 4][..]))
  Network.add_group([1, 2, 3, 4])
  Network.peers[address_of(2)].storing = :confirms_and_dies
  outcome = hand_over_within(limit, [parcel_for(id_of(0))])
  expect outcome.holders_of(0) == holders and outcome.bytes_charged == limit / 10 * 10
  expect (outcome.placements[id_of(0)].held_back_by == :max_upload) == (limit == 39)
}

test "a farther copy stands in for a holder that's lost" {
  Network.add_group([1, 2, 3, 4])
  for _, edit there in Network.peers { there.files[id_of(0)] = 10 }
  Network.peers[address_of(2)].storing = :confirms_and_dies
  expect hand_over_within(0, [parcel_for(id_of(0))]).holders_of(0) == [1, 3, 4]
}

test "a limit doesn't stop the search past full peers" {
  Network.add_group(one_to(120))
  for number in 1..=100 { Network.peers[address_of(number)].room = 0 }
  expect hand_over_within(9000, [parcel_for(id_of(0))]).holders_of(0) == [101, 102, 103]
}

type Bytes = Int where 0 <= it <= 4
type Budget = Int where 0 <= it <= 40
type DrawnFiles = List<DrawnFile> where it.size <= 6

// It's on each of peers 1 to 6 for which `is_on` is true.
data DrawnFile { size: Bytes, is_on: [Bool; 6] }

// The order of uploads that README.md gives, worked out plainly. Each is a file's key and a peer's
// number.
fn plain_uploads(
  files: [DrawnFile],
  refuses: [Bool; 6],
  copies: Int,
  budget: Int,
) -> List<(Int, Int)> {
  keys = List.filled_by(files.size, key => key).sorted_by(key => (files[key].size, key))
  var steps = List<(Int, Int?)>()
  for round in 0..copies { steps += keys.map(key => (key, some(round))) }
  steps += keys.map(key => (key, none))

  var is_on = files.map(file => file.is_on), uploads = List<(Int, Int)>(), left = budget
  for (key, round) in steps {
    var nearer_copies = 0
    for number in [1, 2, 3, 4, 5, 6].sorted_by(number => number ^ key) {
      is_wanted = match round {
        some(count) => is_on[key].count(has => has) == count
        none => nearer_copies < copies
      }

      is_new = not is_on[key][number - 1] and not uploads.has((key, number))
      if is_wanted and is_new and files[key].size <= left {
        left -= files[key].size
        uploads.push((key, number))
        is_on[key][number - 1] = not refuses[number - 1]
      }

      if is_on[key][number - 1] { nearer_copies += 1 }
    }
  }

  uploads
}

fn set_up(files: [DrawnFile]) -> List<Parcel> {
  Network.add_group([1, 2, 3, 4, 5, 6])
  for key, file in files {
    for i, has in file.is_on {
      if has {
        Network.peers[address_of(i + 1)].files[id_of(key)] = file.size
      }
    }
  }

  List.filled_by(files.size, key => parcel_for(id_of(key), files[key].size)).reversed()
}

fn uploads_so_far() -> List<(Int, Int)> {
  Network.store.calls.map(call => {
    (number_of(call.args.parcel.content.key), number_of(Network.peers[call.args.address].id))
  })
}

test "with one job, the uploads are just those of a plain model, in its order" (
  files: DrawnFiles,
  refuses: [Bool; 6],
  copies: FewCopies,
  budget: Budget,
) {
  parcels = set_up(files)
  for i, does in refuses {
    if does { Network.peers[address_of(i + 1)].storing = :refuses }
  }

  outcome = hand_over_within(budget, parcels, Policy { ..usual_policy, copies, jobs: 1 })
  expected = plain_uploads(files, refuses, copies, budget)
  expect uploads_so_far() == expected
  expect outcome.bytes_charged == expected.sum(((key, _)) => files[key].size)
  for key, placement in outcome.placements {
    expect placement.tally.holders.size == Network.peers.count((_, there) => there.files.has(key))
  }
}

// Peer 1 takes a while to say what it holds.
data Hesitant {}

Hesitant is Network {
  fn holds(self, address: Address, key: Id) -> Network.holds {
    if address == address_of(1) { _ = tasks.sleep(1s) }
    Network.holds(address, key)
  }

  forward nearest, store
}

test "larger files don't use up the limit while a smaller one's peer is slow to answer" {
  Network.add_group([1, 2, 3])
  parcels = [1, 2, 3].map(key => parcel_for(id_of(key), size: 10 * key))
  with Network = Hesitant {} {
    _ = hand_over_within(50, parcels, Policy { ..usual_policy, copies: 1 })
  }

  expect uploads_so_far() == [(1, 1), (2, 2)]
}

test "with any number of jobs, the rounds' uploads start in the plain model's order" (
  drawn: DrawnFiles,
  copies: FewCopies,
  jobs: FewCopies,
  budget: Budget,
) {
  // With no copies to start with, no nearer peers are left for the end.
  files = drawn.map(file => DrawnFile { ..file, is_on: [false; 6] })
  parcels = set_up(files)
  with Network = Hesitant {} {
    _ = hand_over_within(budget, parcels, Policy { ..usual_policy, copies, jobs })
  }

  expect uploads_so_far() == plain_uploads(files, [false; 6], copies, budget)
}

data SecondPerByte {}

SecondPerByte is Network {
  fn store(self, address: Address, parcel: Parcel) -> Network.store {
    _ = tasks.sleep(1s * parcel.content.size)
    Network.store(address, parcel)
  }

  forward nearest, holds
}

test "uploads run side by side within a round, but a round ends before the next begins" {
  sim.set_max_delay(0ms)
  Network.add_group([1, 2, 3])
  parcels = [1, 2, 3].map(key => parcel_for(id_of(key), size: 10 * key))
  with Network = SecondPerByte {} {
    expect seconds_for(() => { _ = hand_over_within(9000, parcels) }) == 3 * 30
  }
}

// ## Against a model

type PeerCount = Int where 2 <= it <= 150
type Percent = Int where 0 <= it <= 40

fn random_id(edit rng: random.Rng) -> Id {
  Id.from_bytes(sha256.sha256("{rng.below(1 << 60)}")) else panic("a SHA-256 has 32 bytes")
}

// A Kademlia routing table has at most 20 peers for each length of shared prefix.
fn routing_table(owner: Id, everyone: [Contact]) -> List<Contact> {
  var bucket_sizes = Map<Int, Int>(), known = List<Contact>()
  for other in everyone {
    edit size = bucket_sizes.get_or_insert(owner.shared_bits(other.id), 0)
    size += 1
    if size <= 20 and other.id != owner { known.push(other) }
  }

  known
}

test "each file ends up on just the nearest peers that are alive and have room" (
  seed: u32,
  peer_count: PeerCount,
  dead: Percent,
  full: Percent,
  copies: FewCopies,
  has_limit: Bool,  // If so, it's never reached.
) {
  set_time_limit(120s)
  var rng = random.new(seed)
  var everyone =
    List.filled_by(peer_count, i => Contact { id: random_id(edit rng), address: address_of(i) })
  leaver = everyone[0].id
  var willing = List<Contact>()
  for contact in copy everyone {
    rng.shuffle(edit everyone)
    is_silent = contact.address != address_of(1) and rng.below(100) < dead
    room = if rng.below(100) < full { 0 } else { 1000 }
    Network.peers[contact.address] = FakePeer {
      id: contact.id,
      knows: routing_table(contact.id, everyone),
      is_silent,
      room,
    }

    if not is_silent and room > 0 and contact.id != leaver { willing.push(contact) }
  }

  keys = List.filled_by(24, _ => random_id(edit rng))
  policy = Policy { ..usual_policy, named_leavers: NamedLeavers { own_id: leaver }, copies }
  parcels = keys.map(key => parcel_for(key))
  outcome = if has_limit {
    hand_over_within(1 << 40, parcels, policy)
  } else {
    hand_over(parcels, [address_of(1)], policy)
  }

  for key in keys {
    expected = Set.of(willing.sorted_by(peer => plain_distance(peer.id, key)).first_items(copies))
    tally = outcome.placements[key].tally
    expect Set.of(tally.holders) == expected
    expect tally.is_safe() == (willing.size >= copies)
    expect Set.of(everyone.filter(peer => Network.peers[peer.address].files.has(key))) == expected
  }
}

// ## Among unruly peers

// With so few, peers often share an identifier, have the leaver's, or are named wrongly.
type Few = Int where 0 <= it < 6
type Unruly = List<UnrulyPeer> where it.size <= 6

data UnrulyPeer {
  id: Few,
  mentions: List<(Few, Few)>,  // an identifier, and the address that it's said to be at
  storing: Storing,
  misses: Few,
  room_in_files: Few,
  successor: Few?,  // With its own identifier, this is a peer that loses its disk.
  next_id: Few?,
}

fn UnrulyPeer.fake(self) -> FakePeer {
  FakePeer {
    id: id_of(@id),
    knows: @mentions.map(((id, at)) => Contact { id: id_of(id), address: address_of(at) }),
    storing: @storing,
    misses: @misses / 2,
    room: 10 * @room_in_files,
    successor: @successor.map(id => id_of(id)),
    next_id: @next_id.map(id => id_of(id)),
  }
}

test "whatever peers say and do, the run ends, and each copy that's counted is really there" (
  peers: Unruly,
  leaver: Few,
  copies: FewCopies,
  max_upload: u8?,
) {
  for at, unruly in peers { Network.peers[address_of(at)] = unruly.fake() }
  parcels = [0, 3, 5].map(key => parcel_for(id_of(key)))
  seeds = [address_of(0), address_of(1), address_of(2)]
  limits = Limits { max_upload: max_upload.map(bytes => ByteCount { bytes }) }
  policy = Policy { ..usual_policy, named_leavers: only_leaver(leaver), copies, limits }
  outcome = with Meter = Ledger.new(limits), Network = Metered {} {
    hand_over(parcels, seeds, policy)
  }

  if max_upload is some(most) { expect 10 * Network.store.calls.size <= most }
  expect outcome.placements.size == 3
  for key, placement in outcome.placements {
    // These are the peers that would still have the file once the leaver is switched off.
    keepers = Network.peers.filter_map((address, there) => {
      is_keeper = there.files.has(key) and not there.is_silent and there.id != id_of(leaver)
      if is_keeper { Contact { id: there.id, address } } else { none }
    })

    holders = placement.tally.holders
    expect holders.all(holder => keepers.has(holder))
    expect Set.of(holders.map(holder => holder.id)).size == holders.size
  }
}

// Each peer's identifier, and the one that it restarts under.
type Restarts = List<(Few, Few)> where it.size <= 6

test "however peers restart, no address at which the leaver answered is given or counts a copy" (
  restarts: Restarts,
  leaver: Few,
  copies: FewCopies,
) {
  for at, (first, next) in restarts {
    Network.peers[address_of(at)] = FakePeer { id: id_of(first), next_id: id_of(next) }
  }

  // Every peer is a seed, so each answers under both of its identifiers.
  policy = Policy { ..usual_policy, named_leavers: only_leaver(leaver), copies }
  outcome = hand_over([parcel_for(id_of(0))], Network.peers.keys(), policy)

  holders = outcome.placements[id_of(0)].tally.holders
  own_ids =
    [leaver] + restarts.filter_map(((first, next)) => if first == leaver { next } else { none })
  var others = Set<Int>()
  for at, (first, next) in restarts {
    if first == leaver or own_ids.has(next) {
      expect holders.all(holder => holder.address != address_of(at))
      expect Network.peers[address_of(at)].files.is_empty()
    } else {
      others.add(next)
    }
  }

  expect holders.size == min(copies, others.size)
  expect outcome.living_peers == others.size
}

// ## A named machine that the others know by another address

type Naming = as_self | as_also_leaving | by_its_answer_as_id
type Seconds = Int where 0 <= it <= 60

// Machine 255 restarts as 64, which is the key of the second file.
fn restart_and_be_listed() {
  Network.peers[address_of(255)].id = id_of(64)
  for _, edit there in Network.peers {
    there.knows.push(Contact { id: id_of(64), address: address_of(255) })
  }
}

test "whenever a named machine restarts, the files end up on the nearest of the others" (
  naming: Naming,
  restarts_after: Seconds,
  is_silent_until_then: Bool,
  has_the_file: Bool,
  has_limit: Bool,
  copies: FewCopies,
  jobs: FewCopies,
) {
  // There are too many others for a lookup to come back to the address that it was named at.
  others = one_to(24)
  Network.add_group(others)
  Network.add(255, others)
  Network.aliases[alias_of(255)] = address_of(255)
  if has_the_file { Network.peers[address_of(255)].files[id_of(64)] = 10 }
  if is_silent_until_then and naming is not :by_its_answer_as_id {
    Network.calls_left[alias_of(255)] = 0
  }

  named = Contact { id: id_of(255), address: alias_of(255) }
  named_leavers = match naming {
    :as_self => NamedLeavers { own_id: named.id, machines: [named] }
    :as_also_leaving => NamedLeavers { own_id: id_of(254), machines: [named] }
    :by_its_answer_as_id => only_leaver(255)
  }

  limits = Limits { max_upload: if has_limit { ByteCount { bytes: 9000 } } else { none } }
  policy = Policy { ..usual_policy, named_leavers, copies, jobs, limits }
  parcels = [0, 64].map(key => parcel_for(id_of(key)))
  (outcome, _) = tasks.all(
    () => {
      with Network = Slow {} { hand_over(parcels, [named.address, address_of(1)], policy) }
    },
    () => {
      _ = tasks.sleep(1s * restarts_after + 500ms)
      Network.calls_left.clear()
      restart_and_be_listed()
    },
  )

  for key in [0, 64] { expect outcome.holders_of(key).sorted() == others[..copies] }
}

test "a named machine that has stopped by the end changes nothing" {
  Network.add_group([1, 2, 3, 255])
  named_leavers = NamedLeavers { own_id: id_of(255), machines: [samples.peer(255)] }
  (outcome, _) = tasks.all(
    () => {
      with Network = Slow {} {
        hand_over_keys([0], Policy { ..usual_policy, named_leavers })
      }
    },
    () => {
      while Network.store.calls.is_empty() { _ = tasks.sleep(100ms) }
      Network.calls_left[address_of(255)] = 0
    },
  )

  expect outcome.holders_of(0) == [1, 2, 3]
  expect outcome.living_peers == 3 and outcome.silent_addresses == 0
}

// ## Peers with two addresses

// These don't make a peer silent.
type Habit = Storing where it is not :dies | :confirms_and_dies | :unreadable
type Habits = List<(Habit, Few)> where it.size <= 4  // with the room that each has
type Sizes = List<Bytes> where it.size <= 6

test "second addresses change neither the uploads nor the report" (
  habits: Habits,
  has_alias: [Bool; 4],
  sizes: Sizes,
  copies: FewCopies,
  budget: Budget?,
) {
  holdings = List.filled_by(sizes.size, key => ("{key}", file_holding(key, sizes[key])))
  limits = Limits { max_upload: budget.map(bytes => ByteCount { bytes }) }
  policy = Policy { ..usual_policy, copies, jobs: 1, limits }
  runs = [[false; 4], has_alias].map(aliased => {
    Network.arrivals.clear()
    Network.add_group(one_to(habits.size))
    for i, (storing, room) in habits {
      Network.peers[address_of(i + 1)].storing = storing
      Network.peers[address_of(i + 1)].room = 3 * room
      if aliased[i] { Network.add_alias(i + 1) }
    }

    run = with Meter = Ledger.new(limits), Network = Metered {} { run_on(holdings, policy) }
    uploads = Network.arrivals.map(((id, key)) => (number_of(id), number_of(key)))
    (uploads.sorted(), run.report())
  })

  expect runs[1] == runs[0]
}

type Calls = Int where 0 <= it <= 16

test "a peer that goes silent at one address is used at the other, and gets no more uploads" (
  habit: Habit,
  is_alias_cut: Bool,
  calls: Calls,
  had_first_file: Bool,
) {
  Network.add_group([1])
  Network.add_alias(1)
  Network.peers[address_of(1)].storing = habit
  if had_first_file { Network.peers[address_of(1)].files[id_of(0)] = 10 }
  Network.calls_left[if is_alias_cut { alias_of(1) } else { address_of(1) }] = calls

  policy = Policy { ..usual_policy, copies: 1, jobs: 1 }
  run = run_on([("a", file_holding(0)), ("b", file_holding(1))], policy, seeds: [
    address_of(1),
    alias_of(1),
  ])

  lines = run.report().lines().filter(line => line.contains(" of 1 copy"))
  expect lines.size == 2 and lines.all(line => line.count(",") <= 1 and not line.contains(", 2"))
  for key in [0, 1] {
    most = if key == 0 and had_first_file {
      0
    } else if habit is :is_busy | :loses_file | :stalls {
      3
    } else {
      1
    }

    expect Network.arrivals.count(((_, sent)) => sent == id_of(key)) <= most
    is_held = Network.peers[address_of(1)].files.has(id_of(key))
    expect (run.outcome.holders_of(key) == [1]) == is_held
    if habit is :properly | :loses_reply { expect is_held }
  }
}
