import ./fake_network { FakeNetwork }
import ./limits { Limits }
import ./line { Line, WaitingFiles }
import ./meter { Ledger, Meter }
import ./network { Network }
import ./sample_run { file_holding, run_on }
import ./samples { address_of, id_of, usual_policy }

with Network = FakeNetwork {}, Meter = Ledger.new(Limits {}), Line = WaitingFiles.new()

test "an empty folder is safe" {
  expect run_on([]).report() == "Safe to leave: the folder holds no files.\n"
}

test "a report names each file's holders, and puts the unsafe ones last" {
  Network.add_group([1, 2, 3, 4, 5])
  Network.peers[address_of(2)].room = 10
  Network.peers[address_of(4)].storing = :forgets
  Network.peers[address_of(5)].storing = :dies
  expect run_on([("big", file_holding(0, size: 99)), ("small\n", file_holding(1))]).report() == """
    safe      small\u{FFFD}: 3 of 3 copies on 01000000 03000000 02000000, 3 sent
    NOT SAFE  big: 2 of 3 copies on 01000000 03000000, 2 sent, 1 full, 1 refused, 1 went silent
    4 other peers answered, and 1 address didn't. (Private addresses are only tried if --allow lists them.)
    NOT SAFE to leave: 1 of 2 files could be lost.

    """
}

test "a holder that left before the end isn't reported as a copy" {
  Network.add_group([1, 2, 3])
  Network.peers[address_of(2)].storing = :confirms_and_dies
  expect run_on([("a", file_holding(0))])
    .report()
    .starts_with("NOT SAFE  a: 2 of 3 copies on 01000000 03000000, 2 sent, 1 went silent\n")
}

test "a holder that has lost the file isn't reported as a copy, though it still answers" {
  Network.add_group([1, 2, 3])
  Network.peers[address_of(2)].successor = id_of(2)
  expect run_on([("a", file_holding(0))])
    .report()
    .starts_with("NOT SAFE  a: 2 of 3 copies on 01000000 03000000, 2 sent, 1 lost it\n")
}

test "anything that can't be handed over makes leaving unsafe" {
  Network.add_group([1, 2, 3])
  (holding, words) = each(
    (Holding.not_a_file, "isn't a regular file"),
    (:unreadable("denied"), "can't be read (denied)"),
    (:changed, "appeared or changed during the run"),
  )
  expect run_on([("a", file_holding(0)), ("b", holding)])
    .report()
    .ends_with(
      "NOT SAFE  b: {words}\n3 other peers answered.\nNOT SAFE to leave: 1 of 2 files could be lost.\n"
    )
}

test "a search that was stopped says so" {
  Network.add_group([1, 2, 3])
  expect run_on([("a", file_holding(0))], Policy { ..usual_policy, max_peers: 2 })
    .report()
    .starts_with("NOT SAFE  a: 0 of 3 copies; the search was stopped by --max-peers\n")
}
