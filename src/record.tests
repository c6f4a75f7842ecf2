import ./fake_network { FakeNetwork }
import ./limits { ByteCount, Limits }
import ./line { Line, WaitingFiles }
import ./meter { Ledger, Meter }
import ./network { Network }
import ./samples { address_of, id_of, parcel_for, usual_policy }

with Network = FakeNetwork {}, Meter = Ledger.new(Limits {}), Line = WaitingFiles.new()

// Returns the report and the record.
fn write_both(holdings: [(Text, Holding)], policy: Policy = usual_policy) -> (Text, Text) {
  stock = Map.of_pairs(holdings)
  outcome = handover.hand_over(inventory.parcels_in(stock), [address_of(1)], policy)
  (report.write_up(stock, outcome, policy), write_up(stock, outcome, policy))
}

fn file(key: Int, size: Size = 10) -> Holding { :file(parcel_for(id_of(key), size)) }

fn urls_of(numbers: [Int]) -> Text { numbers.map(n => "http://peer{n}.example:80").join(" ") }

expect write_both([]).1 == ""

test "a line has the key, the size, the holders' URLs and the name, in the report's order" {
  Network.add_group([1, 2, 3])
  for _, edit there in Network.peers { there.room = 5000 }
  expect write_both([("big", file(0, size: 1_000_000)), ("small\t\n", file(1, size: 1500))]).1
    == "01{"0".repeat(62)}\t1500\t{urls_of([1, 3, 2])}\tsmall\u{FFFD}\u{FFFD}\n"
      + "{"0".repeat(64)}\t1000000\t-\tbig\n"
}

test "what has no count of copies has only its name" {
  holding = each(Holding.not_a_file, :unreadable("denied"), :changed)
  expect write_both([("b", holding)]).1 == "-\t-\t-\tb\n"
}

test "a holder that left before the end isn't recorded" {
  Network.add_group([1, 2, 3])
  Network.peers[address_of(2)].storing = :confirms_and_dies
  expect write_both([("a", file(0))]).1 == "{id_of(0)}\t10\t{urls_of([1, 3])}\ta\n"
}

data DrawnFile { name: Text, key: u8?, copies_on: [Bool; 6] }
type FewCopies = Int where 1 <= it <= 5

test "read back, the record says just what the report does" (
  drawn: [DrawnFile?; 4],
  storings: [fake_network.Storing; 6],
  copies: FewCopies,
  max_upload: u8?,
) {
  numbers: List<Int> = [1, 2, 3, 4, 5, 6]
  Network.add_group(numbers)
  var holdings = Map<Text, Holding>()
  for entry in drawn {
    some(found) = entry else continue
    holdings[found.name] = if found.key is some(key) { file(key) } else { :not_a_file }
    for i, number in numbers {
      edit there = Network.peers[address_of(number)]
      there.storing = storings[i]
      if found.copies_on[i] and found.key is some(key) { there.files[id_of(key)] = 10 }
    }
  }

  given = Limits { max_upload: max_upload.map(bytes => ByteCount { bytes }) }
  (reported, recorded) = with Meter = Ledger.new(given) {
    write_both(holdings.map((name, holding) => (name, holding)), Policy {
      ..usual_policy,
      copies,
      limits: given,
    })
  }

  expect recorded.count("\n") == holdings.size
  for at, line in recorded.lines() {
    [key, size, urls, name] = line.split('\t').list() else panic("a line has four fields")
    said = reported.lines()[at][10..].strip_prefix("{name}: ") else panic("the names agree")
    if said == "isn't a regular file" {
      expect key == "-" and size == "-" and urls == "-"
      continue
    }

    holders = numbers
      .filter(number => urls.contains(urls_of([number])))
      .sorted_by(number => urls.find_bytes(urls_of([number])) else 0)
    expect urls == if holders.is_empty() { "-" } else { urls_of(holders) }

    ids = holders.map(number => "{number.hex(2)}000000").join(" ")
    expect said.cut(',').0.cut(';').0
      == "{holders.size} of {copies.with_noun("copy", "copies")}"
        + if holders.is_empty() { "" } else { " on {ids}" }

    for number in holders {
      expect Network.peers[address_of(number)].files.any((held, bytes) => {
        "{held}" == key and "{bytes}" == size
      })
    }
  }
}
