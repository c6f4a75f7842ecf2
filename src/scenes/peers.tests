// Peers that are slow, broken, full or reached in odd ways.
import server/scenarios { Peers, peer_address, run_command, set_peer, start_command, write_file }
import ../fake_network { seconds_for }
import ../main { by_initial, command, with_swarm }
import ./swarm { Swarm, holders_of, key_of, on_peers, ranked_for, totals, uploads_to }

with scenarios
with Peers = Swarm {}

// ## Answers and referrals

test "a peer that hangs, drops calls, is down or only gives errors is worked around" {
  with_swarm(() => {
    set_peer("186", each(:stall, :drop, :down, :status(500), :status(404)))
    expect run_command(command(:by_id, "--copies 2")).exit_code == 0
    expect holders_of("abc") == ["129", "200"] and holders_of("") == ["129", "200"]
  })
}

test "an address that only redirects to a peer hasn't answered" {
  with_swarm(() => {
    Peers.redirects["186"] = "129"
    expect run_command(command(:by_id, "--copies 2")).stdout
      .contains("3 other peers answered, and 1 address didn't")
    expect holders_of("abc") == ["129", "200"]
  })
}

test "referrals that we can't use don't hide the peers behind them" {
  with_swarm(() => {
    Peers.first_entries = List.filled_by(20, i => {
      "\{\"id\":\"{key_of("abc").first_bytes(62)}{i.hex(2)}\",\"url\":\"udp://peer{i}.example\"}"
    })

    expect run_command(command(:by_id, "--copies 1")).exit_code == 0
    expect holders_of("abc") == ["186"]
  })
}

test "a referral leads to a private address only if it's allowed" {
  with_swarm(() => {
    private_url = peer_address("186").replace("127.0.0.1", "localhost")
    Peers.urls["186"] = private_url
    expect run_command(command(:by_id, "--copies 2")).stdout.contains("1 address didn't")
    expect holders_of("abc") == ["129", "200"]

    expect run_command(command(:by_id, "--copies 2 --allow localhost")).exit_code == 0
    expect holders_of("abc") == ["129", "186", "200"]
  })
}

// ## Uploads that are turned down, or hang

test "a peer that is full or refuses is worked around" {
  (status, words) = each((507, "1 full"), (403, "1 refused"))
  with_swarm(() => {
    Peers.upload_statuses["186"] = status
    expect run_command(command(:by_id, "--copies 2")).stdout
      .contains("a: 2 of 2 copies on 81000000 c8000000, 2 sent, {words}\n")
    expect holders_of("abc") == ["129", "200"]
  })
}

// The whole minutes that it takes to offer the usual two files and `count` more to every peer. Each
// is a little smaller than the one before.
fn minutes_for(count: Int) -> Int {
  for number in 0..count {
    write_file("held/{number.zero_pad(2)}", "x".repeat(99 - number))
  }

  write_file("held/a", "x".repeat(61))
  write_file("held/sub/empty", "x".repeat(60))
  seconds_for(() => {
    expect start_command(command(:by_id, "--copies 4 --jobs 1")).wait_for_exit(10h) == 1
  }) / 60
}

test "a peer that hangs on uploads isn't waited for at every file" {
  with_swarm(() => {
    Peers.hangs["186"] = "files"
    expect minutes_for(6) == 9  // Three files are tried three times each.
  })
}

test "whichever call a peer hangs on, more files don't mean more waiting" {
  call = each("nearest", "holds", "files")
  with_swarm(() => {
    Peers.hangs["186"] = call
    expect minutes_for(2) == minutes_for(20)
  })
}

type TimeoutSeconds = Int where 1 <= it <= 20
type Kibibytes = Int where 0 <= it <= 400

test "an upload that shows no progress is kept up until the first of its two limits" (
  timeout: TimeoutSeconds,
  kibibytes: Kibibytes,
  is_in_time: Bool,
) {
  set_time_limit(120s)
  seconds = min(12 * timeout + 240, 12 * timeout + kibibytes)
  with_swarm(by_initial(["a".repeat(1024 * kibibytes + 1)]), peer_count: 1, () => {
    Peers.upload_statuses["1"] = 507
    Peers.upload_delay_ms = 1000 * seconds + if is_in_time { -900 } else { 900 }
    words = if is_in_time { "1 full" } else { "1 refused" }
    expect run_command(command(:by_self, "--copies 1 --timeout {timeout}s")).stdout
      .contains("0 of 1 copy, {words}\n")
  })
}

test "the answer to an upload is waited for twelve times as long, and four minutes more" {
  (delay_ms, words) = each((263_000, "4 full"), (265_000, "4 refused"))
  with_swarm(() => {
    // This file's size would allow it 60 s more, if it were still being sent.
    write_file("held/a", "a".repeat(307_200))
    for name in Peers.urls.keys() { Peers.upload_statuses[name] = 507 }
    Peers.upload_delay_ms = delay_ms
    expect run_command(command(:by_id, "--copies 2 --timeout 2s")).stdout
      .contains("a: 0 of 2 copies, {words}\n")
  })
}

// ## A peer that I give by host name, and that the others list by number

fn by_host_name(name: Str) -> Text {
  "--peer {peer_address(name).replace("127.0.0.1", "localhost")}"
}

test "a peer that has lost a file isn't sent it at its other address" {
  is_given = each(false, true)
  (a, e) = ("a".repeat(100), "e".repeat(100))
  with_swarm(by_initial([a, e]), peer_count: 3, () => {
    [nearest, next, _] = ranked_for(a) else panic("there are three")
    expect ranked_for(e)[0] == nearest
    Peers.evicting.push(nearest)
    ended = run_command(
      command(:by_self, "--copies 1 --jobs 1 {if is_given { by_host_name(nearest) } else { "" }}")
    )
    expect ended.exit_code == 0 and uploads_to(nearest) == 2 and holders_of(a) == [next]
    expect ended.stdout.contains("a: 1 of 1 copy{on_peers(a, [2])}, 1 sent, 1 lost it\n")
  })
}

test "a peer that's full, or has had its three tries, isn't sent the file at its other address" {
  is_given = each(false, true)
  (status, limit, uploads, words) =
    each((507, "--max-upload 400", 1, "1 full"), (500, "", 3, "1 refused"))
  text = "a".repeat(100)
  with_swarm(by_initial([text]), () => {
    nearest = ranked_for(text)[0]
    Peers.upload_statuses[nearest] = status
    ended =
      run_command(command(:by_self, "{limit} {if is_given { by_host_name(nearest) } else { "" }}"))
    expect ended.exit_code == 0 and uploads_to(nearest) == uploads
    expect ended.stdout.contains(", 3 sent, {words}\n")
    if limit != "" { expect ended.stdout.contains(totals("400", "0", 0)) }
  })
}

// ## A peer whose uploads fail

// Of four other peers, 186 is among the three nearest for ten of the twenty files.
fn write_twenty_files() {
  texts = List.filled_by(200, number => number.zero_pad(100))
  near = texts.filter(text => ranked_for(text)[3] != "186")
  far = texts.filter(text => ranked_for(text)[3] == "186")
  for text in near[..10] + far[..10] { write_file("held/{text.last_bytes(3)}", text) }
}

test "a peer that fails every upload is given up on after three files, unless it's only busy" {
  (status, limit, uploads) = each((500, "--max-upload 6900", 9), (500, "", 9), (503, "", 30))
  with_swarm([], () => {
    write_twenty_files()
    Peers.upload_statuses["186"] = status
    ended = run_command(command(:by_self, "--jobs 1 {limit}"))
    expect ended.exit_code == 0 and uploads_to("186") == uploads
    expect ended.stdout.count(", 3 sent, 1 refused\n") == 10
    if limit != "" { expect ended.stdout.contains(totals("6,900", "0", 0)) }
  })
}

test "a peer that has accepted an upload isn't given up on" {
  with_swarm([], () => {
    write_twenty_files()
    Peers.next_statuses["186"] = [201] + List.filled(12, 500)
    expect run_command(command(:by_self, "--jobs 1")).exit_code == 0
    expect Peers.stored.count((at, _) => at.0 == "186") == 6
  })
}

table Reply   | status: Int {
  hangs_up    | 0
  error       | 500
  bad_gateway | 502
  last_error  | 599
  busy        | 503
  too_slow    | 408
  too_many    | 429
  full        | 507
  forbidden   | 403
  stored      | 201
}

type FileSize = Int where 1 <= it <= 9
type Try = Int where 0 <= it < 3

// The peer answers 500 to each try, apart from one that may go otherwise.
data TriedFile { size: FileSize, exception: (Try, Reply)? }

type TriedFiles = List<TriedFile> where it.size <= 6

// The rule on failing peers in NOTES.md, worked out plainly. Each upload is the file's bytes and
// the status for it.
fn plain_tries(files: [TriedFile]) -> List<(Text, Int)> {
  var uploads = List<(Text, Int)>(), wasted_sizes = List<Int>(), no_room_for = 100
  for number, file in files {
    has_accepted = uploads.any(((_, status)) => status == 201)
    is_given_up = not has_accepted and wasted_sizes.count(size => size <= 2 * file.size) >= 3
    if is_given_up or file.size >= no_room_for { continue }

    var failures = 0
    for attempt in 0..3 {
      status = if file.exception is some((at, reply)) and at == attempt {
        reply.status
      } else {
        500
      }

      uploads.push(("{number}".repeat(file.size), status))
      if status == 507 { no_room_for = file.size }
      if status is 201 | 403 | 507 { break }
      if status is 0 | 500 | 502 | 599 { failures += 1 }
    }

    if failures == 3 { wasted_sizes.push(file.size) }
  }

  uploads
}

test "however a peer answers, it gets just the uploads of a plain model" (
  first_sizes: [FileSize; 2],
  more: TriedFiles,
) {
  set_time_limit(120s)
  files = first_sizes.map(size => TriedFile { size, exception: none }) + more
  with_swarm(
    by_initial(List.filled_by(files.size, i => "{i}".repeat(files[i].size))),
    peer_count: 1,
    () => {
      expected = plain_tries(files)
      Peers.next_statuses["1"] = expected.map(((_, status)) => status)
      _ = run_command(command(:by_self, "--copies 1 --jobs 1"))
      expect Peers.bodies == expected.map(((body, _)) => body)
    },
  )
}
