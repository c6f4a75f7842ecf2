import tasks
import ./conduct { ConductBook }
import ./contact { Address }
import ./directory { Directory, Known }
import ./fake_network { FakeNetwork, FakePeer, Metered, Storing }
import ./leavers { KnownLeavers }
import ./limits { Limits }
import ./line { Line, WaitingFiles }
import ./meter { Ledger, Meter }
import ./samples { address_of, id_of, only_leaver, parcel_for, peer }

with Network = one_peer(),
  Leaving = KnownLeavers.new(only_leaver(255)),
  Known = Directory.new(only_leaver(255)),
  Conduct = ConductBook.new(),
  Meter = Ledger.new(Limits {}),
  Line = WaitingFiles.new()

fn one_peer() -> FakeNetwork {
  var network = FakeNetwork {}
  network.add(1, [])
  network
}

fn offer_file(number: Int = 0, size: Size = 10, to: Contact = peer(1)) -> Response {
  turn = offer(to, parcel_for(id_of(number), size))
  expect (turn.confirmation is not none) == (turn.history.latest is some(:confirmed(_)))
  turn.history.latest else panic("a turn ends with a response")
}

test "a missing file is sent once" {
  expect offer_file() == :confirmed(:sent)
  expect offer_file() == :confirmed(:found)
  expect Network.store.calls.size == 1
}

test "a copy of the wrong size is sent again" {
  Network.peers[address_of(1)].files[id_of(0)] = 9
  expect offer_file() == :confirmed(:sent)
}

test "a peer that takes a file but doesn't keep it isn't believed" {
  storing: Storing = each(:forgets, :refuses)
  Network.peers[address_of(1)].storing = storing
  expect offer_file() == :refused
  expect Network.store.calls.size == 1
}

test "a peer that dies after the upload has confirmed nothing" {
  Network.peers[address_of(1)].storing = :dies
  expect offer(peer(1), parcel_for(id_of(0))) == Turn {
    history: History { uploads: [:accepted], latest: :absent(:silent), dead_ends: [address_of(1)] },
    confirmation: none,
  }
}

test "an upload whose reply was lost isn't repeated" {
  Network.peers[address_of(1)].storing = :loses_reply
  expect offer_file() == :confirmed(:sent)
  expect Network.store.calls.size == 1
}

test "an upload that broke off or was put off is tried three times" {
  storing: Storing = each(:loses_file, :is_busy)
  Network.peers[address_of(1)].storing = storing
  expect offer_file() == :refused
  expect Network.store.calls.size == 3
}

test "a full peer is only sent smaller files, and still confirms what it has" {
  Network.peers[address_of(1)].room = 9
  Network.peers[address_of(1)].files[id_of(5)] = 100
  expect offer_file(2, size: 10) == :full
  expect offer_file(3, size: 10) == :full
  expect Network.store.calls.size == 1

  expect offer_file(4, size: 9) == :confirmed(:sent)
  expect offer_file(5, size: 100) == :confirmed(:found)
}

test "a peer that has stalled on three files is only sent much smaller ones, and still confirms" {
  Network.peers[address_of(1)].storing = :stalls
  Network.peers[address_of(1)].files[id_of(5)] = 100
  for number in 0..5 { expect offer_file(number) == :refused }
  expect Network.store.calls.size == 9

  Network.peers[address_of(1)].storing = :properly
  expect offer_file(6, size: 4) == :confirmed(:sent)
  expect offer_file(5, size: 100) == :confirmed(:found)
}

test "a peer that has failed three files is only sent much smaller ones, and still confirms" {
  Network.peers[address_of(1)].storing = :loses_file
  Network.peers[address_of(1)].files[id_of(5)] = 100
  for number in 0..5 { expect offer_file(number, size: 11) == :refused }
  expect Network.store.calls.size == 9

  // A copy that it had already doesn't show that it takes uploads, but a new one does.
  Network.peers[address_of(1)].storing = :properly
  expect offer_file(5, size: 100) == :confirmed(:found)
  expect offer_file(6, size: 6) == :refused
  expect offer_file(7, size: 5) == :confirmed(:sent)
  expect offer_file(8, size: 11) == :confirmed(:sent)
}

test "half of an odd size is rounded down after stalls, and not after failures" {
  (storing, wasted, largest_sent) = each<(Storing, Size, Size)>(
    (:stalls, 200, 99),
    (:stalls, 201, 99),
    (:stalls, 202, 100),
    (:loses_file, 200, 99),
    (:loses_file, 201, 100),
    (:loses_file, 202, 100),
  )
  Network.peers[address_of(1)].storing = storing
  for number in 0..3 { _ = offer_file(number, wasted) }

  Network.peers[address_of(1)].storing = :properly
  expect offer_file(3, largest_sent + 1) == :refused
  expect offer_file(4, largest_sent) == :confirmed(:sent)
}

test "an upload that's answered with success, or that arrives all the same, was accepted" {
  storing: Storing = each(:forgets, :loses_reply)
  Network.peers[address_of(1)].storing = storing
  _ = offer_file(9)

  Network.peers[address_of(1)].storing = :loses_file
  for number in 0..5 { expect offer_file(number) == :refused }
  expect Network.store.calls.size == 1 + 15
}

test "failures add up across files that are offered at the same time" {
  Network.peers[address_of(1)].storing = :loses_file
  responses = simulate(only: [], () => tasks.map_index(8, number => offer_file(number)))
  expect responses.all(response => response == :refused)

  uploads = Network.arrivals.size
  expect 9 <= uploads <= 24
  expect offer_file(8) == :refused and Network.arrivals.size == uploads
}

test "uploads that are put off or refused aren't held against a peer" {
  storing: Storing = each(:is_busy, :refuses)
  Network.peers[address_of(1)].storing = storing
  for number in 0..5 { expect offer_file(number) == :refused }
  Network.peers[address_of(1)].storing = :properly
  expect offer_file(5) == :confirmed(:sent)
}

test "nothing is sent to an address where another peer now answers" {
  Network.peers[address_of(1)].id = id_of(2)
  expect offer(peer(1), parcel_for(id_of(0))) == Turn {
    history: History { latest: :absent(:replaced), dead_ends: [address_of(1)] },
    confirmation: none,
  }

  expect Network.store never called
}

test "a peer that takes over a full one's address isn't taken for full" {
  Network.peers[address_of(1)].room = 0
  expect offer_file() == :full

  newcomer = Contact { id: id_of(2), address: address_of(1) }
  Network.peers[address_of(1)] = FakePeer { id: newcomer.id }
  expect offer_file(to: newcomer) == :confirmed(:sent)
}

test "whatever became of the files offered to a peer, its successor gets its own chance" (
  storing: Storing,
  room: u8,
  earlier_sizes: List<u8>,
  size: u8,
) {
  Network.peers[address_of(1)] = FakePeer { id: id_of(1), storing, room }
  for number, earlier in earlier_sizes { _ = offer_file(number % 256, earlier) }

  newcomer = Contact { id: id_of(2), address: address_of(1) }
  Network.peers[address_of(1)] = FakePeer { id: newcomer.id }
  Known.note_answer(newcomer)
  expect offer_file(0, size, to: newcomer) == :confirmed(:sent)
}

// Passes each upload on, and then waits for as long as a stall takes.
data Hanging {}

Hanging is Network {
  fn store(self, address: Address, parcel: Parcel) -> Network.store {
    _ = Network.store(address, parcel)
    _ = tasks.sleep(1m)
    :ok(:stalled)
  }

  forward nearest, holds
}

fn offer_until(stop_after: Duration) -> Response {
  with Meter = Ledger.new(Limits { stop_after }), Network = Hanging {} {
    with Network = Metered {} { offer_file() }
  }
}

test "an upload that ran out of time isn't repeated, and only counts if it's confirmed" {
  (storing, is_kept) = each<(Storing, Bool)>((:properly, true), (:forgets, false), (:dies, false))
  Network.peers[address_of(1)].storing = storing
  response = offer_until(1s)
  expect if is_kept { response == :confirmed(:sent) } else { response == :held_back(:stop_after) }
  expect Network.store.calls.size == 1
}

test "a last try that ran out of time is no stall" {
  Network.peers[address_of(1)].storing = :forgets
  for _ in 0..3 { expect offer_until(150s) == :held_back(:stop_after) }
  expect Network.store.calls.size == 9 and Conduct.objection(id_of(1), 10) is none
}
