import ./fake_network { FakeNetwork }
import ./limits { ByteCount, Limits }
import ./line { Line, WaitingFiles }
import ./meter { Ledger, Meter }
import ./network { Network }
import ./sample_run { file_holding, run_on }
import ./samples { FewCopies, address_of, id_of, usual_policy }

with Network = FakeNetwork {}, Meter = Ledger.new(Limits {}), Line = WaitingFiles.new()

fn urls_of(numbers: [Int]) -> Text { numbers.map(n => "http://peer{n}.example:80").join(" ") }

expect run_on([]).record() == ""

test "a line has the key, the size, the holders' URLs and the name, in the report's order" {
  Network.add_group([1, 2, 3])
  for _, edit there in Network.peers { there.room = 5000 }
  expect run_on([
    ("big", file_holding(0, size: 1_000_000)),
    ("small\t\n", file_holding(1, size: 1500)),
  ]).record()
    == "01{"0".repeat(62)}\t1500\t{urls_of([1, 3, 2])}\tsmall\u{FFFD}\u{FFFD}\n"
      + "{"0".repeat(64)}\t1000000\t-\tbig\n"
}

test "what has no count of copies has only its name" {
  holding = each(Holding.not_a_file, :unreadable("denied"), :changed)
  expect run_on([("b", holding)]).record() == "-\t-\t-\tb\n"
}

test "a holder that left before the end isn't recorded" {
  Network.add_group([1, 2, 3])
  Network.peers[address_of(2)].storing = :confirms_and_dies
  expect run_on([("a", file_holding(0))]).record() == "{id_of(0)}\t10\t{urls_of([1, 3])}\ta\n"
}

data DrawnFile { name: Text, key: u8?, copies_on: [Bool; 6] }

test "read back, the record says just what the report does" (
  drawn: [DrawnFile?; 4],
  storings: [fake_network.Storing; 6],
  copies: FewCopies,
  max_upload: u8?,
) {
  numbers: List<Int> = [1, 2, 3, 4, 5, 6]
  Network.add_group(numbers)
  var holdings = Map<Text, Holding>()
  for entry in drawn {
    some(found) = entry else continue
    holdings[found.name] = if found.key is some(key) { file_holding(key) } else { :not_a_file }
    for i, number in numbers {
      edit there = Network.peers[address_of(number)]
      there.storing = storings[i]
      if found.copies_on[i] and found.key is some(key) { there.files[id_of(key)] = 10 }
    }
  }

  given = Limits { max_upload: max_upload.map(bytes => ByteCount { bytes }) }
  run = with Meter = Ledger.new(given) {
    run_on(holdings.map((name, holding) => (name, holding)), Policy {
      ..usual_policy,
      copies,
      limits: given,
    })
  }

  (reported, recorded) = (run.report(), run.record())
  expect recorded.count("\n") == holdings.size
  for at, line in recorded.lines() {
    [key, size, urls, name] = line.split('\t').list() else panic("a line has four fields")
    said = reported.lines()[at][10..].strip_prefix("{name}: ") else panic("the names agree")
    if said == "isn't a regular file" {
      expect key == "-" and size == "-" and urls == "-"
      continue
    }

    holders = numbers
      .filter(number => urls.contains(urls_of([number])))
      .sorted_by(number => urls.find_bytes(urls_of([number])) else 0)
    expect urls == if holders.is_empty() { "-" } else { urls_of(holders) }

    ids = holders.map(number => "{number.hex(2)}000000").join(" ")
    expect said.cut(',').0.cut(';').0
      == "{holders.size} of {copies.with_noun("copy", "copies")}"
        + if holders.is_empty() { "" } else { " on {ids}" }

    for number in holders {
      expect Network.peers[address_of(number)].files.any((held, bytes) => {
        "{held}" == key and "{bytes}" == size
      })
    }
  }
}
