// These tests run the real main against five fake peers, over simulated HTTP.
import codec
import file_details
import io
import sha256
import tasks
import unix
import server/scenarios {
  CommandResult, FakeResponse, PeerRequest, Peers, main_host, peer_address, read_file, run_command,
  set_peer, start_command, wait, write_file,
}
import ./fake_network { plain_distance, seconds_for }
import ./samples { FewCopies, Meddling, id_of }

with scenarios

// Each peer is named by the first byte of its identifier. Mine is the one that's leaving.
const mine = "187"
const other_names: List<Text> = ["1", "129", "186", "200", "30", "60", "90", "150"]

data Question { key: Text, at: Moment }

shared type Swarm {
  urls: Map<Text, Text> = Map(),
  leaving: List<Text> = [mine],                 // the peers that must get no upload
  next_ids: Map<Text, Id> = Map(),              // what a peer restarts as, after its next answer
  restarted: Map<Text, Id> = Map(),             // and what it has answered as since
  stored: Map<(Text, Text), Size> = Map(),      // sizes, by peer and key
  uploads: List<Text> = [],                     // the peer that got each upload so far
  bodies: List<Text> = [],                      // and what it got
  upload_statuses: Map<Text, Int> = Map(),      // for the peers that don't take files
  next_statuses: Map<Text, List<Int>> = Map(),  // for a peer's next uploads, where 0 hangs up
  upload_delay_ms: Int = 0,                     // before those peers say so
  delay_ms: Int = 0,                            // before each referral
  questions: List<Question> = [],               // the calls for referrals so far
  redirects: Map<Text, Text> = Map(),           // to whom a peer sends its callers on
  first_entries: List<Text> = [],               // what each referral has ahead of the five peers
  hangs: Map<Text, Text> = Map(),               // the kind of call that a peer never answers
  evicting: List<Text> = [],                    // the peers that keep only their latest file
}

Swarm is Peers {
  fn respond(edit self, request: PeerRequest) -> FakeResponse {
    if @redirects.get(request.peer) is some(other) {
      location = "{@urls[other]}/{request.route[1..].join("/")}"
      return FakeResponse { status: 307, headers: [("location", location)] }
    }

    if @hangs.get(request.peer) is some(call) and request.route.has(call) {
      return FakeResponse { status: 500, delay_ms: 3_600_000 }
    }

    own_id = @restarted.get(request.peer) else id_named(request.peer)
    if @next_ids.swap_remove(request.peer) is some(id) { @restarted[request.peer] = id }
    match request.route {
      ["GET", "nearest", key] => {
        @questions.push(Question { key, at: request.at })

        // A lookup asks for more peers than there are, so their order doesn't matter.
        peers = @urls.map((name, url) => "\{\"id\":\"{id_named(name)}\",\"url\":\"{url}\"}")
        count = request.query["count"].to_int() else panic("the count is a number")
        entries = (@first_entries + peers).first_items(count).join(",")
        FakeResponse { body: "\{\"id\":\"{own_id}\",\"peers\":[{entries}]}", delay_ms: @delay_ms }
      }
      ["GET", "holds", key] => {
        size = @stored.get((request.peer, key)).map(bytes => "{bytes}") else "null"
        FakeResponse { body: "\{\"id\":\"{own_id}\",\"key\":\"{key}\",\"size\":{size}}" }
      }
      ["PUT", "files", key] => {
        expect not @leaving.has(request.peer)  // A leaver is never given a file.
        expect key == key_of(request.body)     // Nor is anyone given the wrong bytes.
        @uploads.push(request.peer)
        @bodies.push(request.body)
        if @upload_statuses.get(request.peer) is some(status) {
          return FakeResponse { status, delay_ms: @upload_delay_ms }
        }

        if edit @next_statuses.get(request.peer) is some(statuses) and not statuses.is_empty() {
          status = statuses.remove(0)
          if status != 201 { return FakeResponse { status } }
        }

        if @evicting.has(request.peer) { @stored.retain((at, _) => at.0 != request.peer) }
        @stored[(request.peer, key)] = request.body.size
        FakeResponse { status: 201 }
      }
      else => FakeResponse { status: 404 }
    }
  }
}

with Peers = Swarm {}

// "200b" is a second address of peer 200.
fn id_named(name: Str) -> Id {
  id_of(name.trim_suffix("b").to_int() else panic("a peer's name is a number"))
}

fn key_of(text: Str) -> Text { codec.hex(sha256.sha256(text)) }

fn holders_of(text: Str) -> List<Text> {
  Peers.urls.keys().filter(name => Peers.stored.has((name, key_of(text))))
}

fn add_peer(name: Str) {
  url = peer_address(name)
  Peers.urls[name] = url
}

// All of the peers but mine.
fn others() -> List<Text> { Peers.urls.keys().filter(name => name != mine) }

// These peers, or else all of the others, with the nearest to this file first.
fn ranked_for(text: Str, among: List<Text>? = none) -> List<Text> {
  key = Id.read(key_of(text)) else panic("a key is an identifier")
  (among else others()).sorted_by(name => plain_distance(id_named(name), key))
}

// The key of "abc" begins with 186, and that of the empty file with 227.
const usual_files: List<(Text, Text)> = [("a", "abc"), ("sub/empty", "")]

// Names each file by the first letter of its text.
fn by_initial(texts: [Text]) -> List<(Text, Text)> {
  texts.map(text => (text.first_bytes(1), text))
}

// Tells `story` of my peer, `peer_count` others and the folder "held", which has these files.
fn with_swarm(files: [(Text, Text)] = usual_files, peer_count: Size = 4, story: fn()) {
  for name in other_names.first_items(peer_count) + [mine] { add_peer(name) }
  paths = files.map(((name, _)) => "held/{name}")
  held = List.filled_by(files.size, i => (paths[i][..], files[i].1.bytes))
  scenarios.run(main, autostart: false, files: held, () => {
    main_host().edit_disk(disk => disk.folders["held"] = true)
    story()
  })
}

// How a run is told who I am, and where to start.
type Start = by_self | by_id | nobody_running

// The arguments of a run, for `run_command` or `start_command`.
fn command(start: Start, options: Str = "", folder: Str = "held") -> Text {
  naming = match start {
    :by_self => "--self {peer_address(mine)}"
    :by_id => "--id {id_named(mine)} --peer {peer_address("1")}"
    :nobody_running => "--id {id_named(mine)} --peer http://127.0.0.1:1 --timeout 500ms"
  }

  "{folder} {naming} {options}"
}

test "files go to their nearest peers, and a second run sends nothing" {
  with_swarm(() => {
    report_lines = """
      safe      a: 2 of 2 copies on ba000000 81000000, 2 sent
      safe      sub/empty: 2 of 2 copies on c8000000 ba000000, 2 sent
      4 other peers answered.
      Safe to leave: 2 files, each confirmed by 2 other peers.

      """
    expect run_command(command(:by_id, "--copies 2")) == CommandResult { stdout: report_lines }
    expect holders_of("abc") == ["129", "186"] and holders_of("") == ["186", "200"]
    expect run_command(command(:by_id, "--copies 2"))
      == CommandResult { stdout: report_lines.replace(", 2 sent", "") }
    expect read_file("held/a") == "abc"
  })
}

test "hidden files are handed over" {
  name = each(".profile", ".config/keys")
  with_swarm(() => {
    write_file("held/{name}", "hidden")
    expect run_command(command(:by_id, "--copies 2")).stdout.contains("Safe to leave: 3 files")
    expect holders_of("hidden").size == 2
  })
}

test "a peer that hangs, drops calls, is down or only gives errors is worked around" {
  with_swarm(() => {
    set_peer("186", each(:stall, :drop, :down, :status(500), :status(404)))
    expect run_command(command(:by_id, "--copies 2")).exit_code == 0
    expect holders_of("abc") == ["129", "200"] and holders_of("") == ["129", "200"]
  })
}

test "an address that only redirects to a peer hasn't answered" {
  with_swarm(() => {
    Peers.redirects["186"] = "129"
    expect run_command(command(:by_id, "--copies 2")).stdout
      .contains("3 other peers answered, and 1 address didn't")
    expect holders_of("abc") == ["129", "200"]
  })
}

test "referrals that we can't use don't hide the peers behind them" {
  with_swarm(() => {
    Peers.first_entries = List.filled_by(20, i => {
      "\{\"id\":\"{key_of("abc").first_bytes(62)}{i.hex(2)}\",\"url\":\"udp://peer{i}.example\"}"
    })

    expect run_command(command(:by_id, "--copies 1")).exit_code == 0
    expect holders_of("abc") == ["186"]
  })
}

test "a peer that is full or refuses is worked around" {
  (status, words) = each((507, "1 full"), (403, "1 refused"))
  with_swarm(() => {
    Peers.upload_statuses["186"] = status
    expect run_command(command(:by_id, "--copies 2")).stdout
      .contains("a: 2 of 2 copies on 81000000 c8000000, 2 sent, {words}\n")
    expect holders_of("abc") == ["129", "200"]
  })
}

// The whole minutes that it takes to offer the usual two files and `count` more to every peer. Each
// is a little smaller than the one before.
fn minutes_for(count: Int) -> Int {
  for number in 0..count {
    write_file("held/{number.zero_pad(2)}", "x".repeat(99 - number))
  }

  write_file("held/a", "x".repeat(61))
  write_file("held/sub/empty", "x".repeat(60))
  seconds_for(() => {
    expect start_command(command(:by_id, "--copies 4 --jobs 1")).wait_for_exit(10h) == 1
  }) / 60
}

test "a peer that hangs on uploads isn't waited for at every file" {
  with_swarm(() => {
    Peers.hangs["186"] = "files"
    expect minutes_for(6) == 9  // Three files are tried three times each.
  })
}

test "whichever call a peer hangs on, more files don't mean more waiting" {
  call = each("nearest", "holds", "files")
  with_swarm(() => {
    Peers.hangs["186"] = call
    expect minutes_for(2) == minutes_for(20)
  })
}

test "the leaver's own copy doesn't make up the number" {
  with_swarm(() => {
    Peers.stored[(mine, key_of("abc"))] = 3
    ended = run_command(command(:by_id, "--copies 5"))
    expect ended.exit_code == 1
    expect ended.stdout.contains("NOT SAFE  a: 4 of 5 copies")
    expect ended.stdout.ends_with("NOT SAFE to leave: 2 of 2 files could be lost.\n")
  })
}

// Runs the command, and changes these files once they have been hashed. Returns the report.
fn report_after_changing(changed: [Text]) -> Text {
  set_peer("1", :slow(2s))
  process = start_command(command(:by_id, "--copies 2"))
  wait(1s)
  for name in changed { write_file("held/{name}", "something else") }
  expect process.wait_for_exit(1m) == 1
  process.stdout()
}

test "a file is handed over though another with the same bytes has changed" {
  with_swarm(() => {
    write_file("held/b", "abc")
    expect report_after_changing(["b"]).contains("safe      a: 2 of 2 copies")
  })
}

test "bytes go to their nearest peers as long as any file still has them" {
  twins: List<Text> = ["a", "b", "c"]
  choice = each(1..8)
  var changed = List<Text>()
  for i, name in twins {
    if ((choice >> i) & 1) == 1 { changed.push(name) }
  }

  with_swarm(() => {
    for name in twins { write_file("held/{name}", "abc") }
    _ = report_after_changing(changed)
    expected: List<Text> = if changed == twins { [] } else { ["129", "186"] }
    expect holders_of("abc") == expected
  })
}

test "a file that arrives or changes during the run makes leaving unsafe" {
  name = each("a", "late")
  with_swarm(() => {
    expect report_after_changing([name])
      .contains("NOT SAFE  {name}: appeared or changed during the run\n")
  })
}

test "a file that's rewritten with its size and time kept isn't safe, but one that's read is" {
  is_rewritten = each(true, false)
  with_swarm(by_initial(["a".repeat(100)]), peer_count: 3, () => {
    for name in ["1", "129", "186"] { set_peer(name, :slow(1s)) }
    process = start_command(command(:by_self))
    scenarios.wait_for(1m, () => Peers.uploads.size == 3)
    wait(2s)
    meddling: Meddling = if is_rewritten { :writes(:in_place, true, true) } else { :reads }
    main_host().run_function(() => meddling.apply("held/a") catch e { panic("{e}") })

    (code, line) = if is_rewritten {
      (1, "NOT SAFE  a: appeared or changed during the run\n")
    } else {
      (0, "safe      a: 3 of 3 copies")
    }

    expect process.wait_for_exit(1m) == code and process.stdout().starts_with(line)
  })
}

test "a folder that can't be read at the end gets no verdict" {
  with_swarm(() => {
    set_peer("1", :slow(2s))
    process = start_command(command(:by_id, "--copies 2"))
    wait(1s)
    main_host().edit_disk(disk => disk.denied = ["held"])
    expect process.wait_for_exit(1m) == 2 and process.stdout() == ""
  })
}

test "a long run tells of its progress on standard error" {
  with_swarm(() => {
    set_peer("186", :slow(4s))
    expect run_command(command(:by_id, "--copies 2 --jobs 1")).stderr
      == "hand-over: 0 of 2 files done\nhand-over: 1 of 2 files done\n"
        + "hand-over: making the last checks\n".repeat(2)
  })
}

test "whatever is slow, there's a line of progress for every ten seconds" {
  slow_peer = each("1", "186", mine)
  with_swarm(() => {
    set_peer(slow_peer, :slow(20_300ms))
    process = start_command(command(:by_id, "--copies 2 --timeout 1m"))
    seconds = seconds_for(() => { expect process.wait_for_exit(1h) == 0 })
    expect process.stderr().lines().size == seconds / 10
  })
}

test "a referral leads to a private address only if it's allowed" {
  with_swarm(() => {
    private_url = peer_address("186").replace("127.0.0.1", "localhost")
    Peers.urls["186"] = private_url
    expect run_command(command(:by_id, "--copies 2")).stdout.contains("1 address didn't")
    expect holders_of("abc") == ["129", "200"]

    expect run_command(command(:by_id, "--copies 2 --allow localhost")).exit_code == 0
    expect holders_of("abc") == ["129", "186", "200"]
  })
}

// ## Each option has its effect

fn questions_about(text: Str) -> List<Question> {
  Peers.questions.filter(question => question.key == key_of(text))
}

// The most of these questions that were open at one time.
fn most_at_once(questions: [Question]) -> Int {
  delay = Duration.from_ms(Peers.delay_ms)
  questions.map(latest => questions.count(other => other.at <= latest.at < other.at + delay)).max()
    else 0
}

test "--max-peers is the most that a lookup asks, and one that's cut short sends nothing" {
  limit = each(1, 2, 4, 5)
  with_swarm(() => {
    ended = run_command(command(:by_id, "--copies 2 --max-peers {limit}"))
    expect questions_about("abc").size == limit
    if limit == Peers.urls.size {
      expect ended.exit_code == 0
    } else {
      expect ended.exit_code == 1 and Peers.stored.is_empty()
      expect ended.stdout.contains("a: 0 of 2 copies; the search was stopped by --max-peers\n")
    }
  })
}

test "--parallel is how many peers a lookup asks at a time" {
  (option, count) = each(("--parallel 1", 1), ("--parallel 2", 2), ("", 3), ("--parallel 4", 4))
  with_swarm(() => {
    Peers.delay_ms = 1000
    expect run_command(command(:by_id, "--copies 2 {option}")).exit_code == 0
    expect most_at_once(questions_about("abc")) == count
  })
}

test "--jobs is how many files are worked on at a time" {
  (option, count) =
    each(("--jobs 1", 1), ("--jobs 2", 2), ("--jobs 1 --jobs 2", 2), ("", 8), ("--jobs 9", 9))
  with_swarm(() => {
    for number in 0..10 { write_file("held/{number}", "file {number}") }
    Peers.delay_ms = 1000
    expect run_command(command(:by_id, "--copies 2 --parallel 1 {option}")).exit_code == 0

    // The roll calls ask about the leaver's identifier.
    lookups = Peers.questions.filter(question => question.key != "{id_named(mine)}")
    expect most_at_once(lookups) == count
  })
}

test "--timeout is how long an answer is waited for" {
  (option, delay, is_in_time) = each(
    ("--timeout 2s", 1900ms, true),
    ("--timeout 2s", 2100ms, false),
    ("", 4900ms, true),
    ("", 5100ms, false),
    ("--timeout 1m", 59s, true),
  )
  with_swarm(() => {
    set_peer("186", :slow(delay))
    expect run_command(command(:by_id, "--copies 2 {option}")).exit_code == 0
    expect holders_of("abc").has("186") == is_in_time
  })
}

type TimeoutSeconds = Int where 1 <= it <= 20
type Kibibytes = Int where 0 <= it <= 400

test "an upload that shows no progress is kept up until the first of its two limits" (
  timeout: TimeoutSeconds,
  kibibytes: Kibibytes,
  is_in_time: Bool,
) {
  set_time_limit(120s)
  seconds = min(12 * timeout + 240, 12 * timeout + kibibytes)
  with_swarm(by_initial(["a".repeat(1024 * kibibytes + 1)]), peer_count: 1, () => {
    Peers.upload_statuses["1"] = 507
    Peers.upload_delay_ms = 1000 * seconds + if is_in_time { -900 } else { 900 }
    words = if is_in_time { "1 full" } else { "1 refused" }
    expect run_command(command(:by_self, "--copies 1 --timeout {timeout}s")).stdout
      .contains("0 of 1 copy, {words}\n")
  })
}

test "the answer to an upload is waited for twelve times as long, and four minutes more" {
  (delay_ms, words) = each((263_000, "4 full"), (265_000, "4 refused"))
  with_swarm(() => {
    // This file's size would allow it 60 s more, if it were still being sent.
    write_file("held/a", "a".repeat(307_200))
    for name in Peers.urls.keys() { Peers.upload_statuses[name] = 507 }
    Peers.upload_delay_ms = delay_ms
    expect run_command(command(:by_id, "--copies 2 --timeout 2s")).stdout
      .contains("a: 0 of 2 copies, {words}\n")
  })
}

test "any one --peer that answers is enough" {
  dead = each("1", "200")
  with_swarm(() => {
    set_peer(dead, :down)
    expect run_command(command(:by_id, "--copies 2 --peer {peer_address("200")}")).exit_code == 0
  })
}

test "a private --peer needs no --allow" {
  option = each("", "--allow other.example")
  with_swarm(() => {
    Peers.urls["1"] = peer_address("1").replace("127.0.0.1", "localhost")
    expect run_command(
      command(:by_id, "--copies 2 {option}").replace("127.0.0.1", "localhost")
    ).exit_code == 0
  })
}

test "by default a file needs 3 copies, and a lookup asks 1,000 peers at most" {
  with_swarm(() => {
    help = run_command("--help").stdout.lines()
    expect help.any(line => line.contains("--copies") and line.contains("(3 by default)"))
    expect help.any(line => line.contains("--max-peers") and line.contains("(1000 by default)"))
  })
}

// ## Naming my own machine

const warning = "No peer answered as --id. If yours is still running, use --self.\n"

// Of four peers, mine holds the folder's five files, two have room and one is dead.
fn leave_two_others_alive() {
  Peers.urls.swap_remove("186")
  set_peer("200", :down, optional: true)  // A run that's refused never gets to it.
  for name in ["b", "c", "d"] { write_file("held/{name}", name) }
  for text in ["abc", "", "b", "c", "d"] { Peers.stored[(mine, key_of(text))] = text.size }
}

fn mistyped_id() -> Text { "{id_named(mine)}".first_bytes(63) + "1" }

test "--self needs no --id or --peer, and my machine isn't one of the copies" {
  id_option = each("", "--id {id_named(mine)}")
  with_swarm(() => {
    leave_two_others_alive()
    arguments = command(:by_self, id_option)
    ended = run_command(arguments)
    expect ended.exit_code == 1 and ended.stdout.count("2 of 3 copies") == 5 and ended.stderr == ""

    fewer = run_command("{arguments} --copies 2")
    expect fewer.exit_code == 0 and fewer.stderr == ""
  })
}

test "an --id that --self contradicts is refused" {
  with_swarm(() => {
    leave_two_others_alive()
    ended = run_command(command(:by_self, "--id {mistyped_id()}"))
    expect ended.exit_code == 2 and ended.stdout == "" and Peers.uploads.is_empty()
    expect ended.stderr.contains(mistyped_id()) and ended.stderr.contains("{id_named(mine)}")
  })
}

test "without --self, a mistyped --id lets my machine count as a copy, and gets a warning" {
  with_swarm(() => {
    leave_two_others_alive()
    ended = run_command("held --peer {peer_address(mine)} --id {mistyped_id()}")
    expect ended.exit_code == 0
    expect ended.stdout.ends_with("Safe to leave: 5 files, each confirmed by 3 other peers.\n")
    expect ended.stderr == warning
  })
}

test "a --self that doesn't answer is refused before the folder is read, even with --id" {
  folder = each("held", "empty", "gone")
  has_id = each(false, true)
  with_swarm(() => {
    main_host().edit_disk(disk => disk.folders["empty"] = true)
    set_peer(mine, :down)
    url = "{peer_address(mine)}/"
    more = if has_id { "--id {id_named(mine)} --peer {peer_address("1")}" } else { "" }
    expect run_command("{folder} --self {url} --timeout 500ms {more}")
      == CommandResult { exit_code: 2, stderr: "hand-over: --self {url} didn't answer\n" }
    expect Peers.questions.is_empty() and Peers.uploads.is_empty()
  })
}

test "a --self that doesn't answer is refused in a run with a limit" {
  with_swarm(() => {
    ended = run_command("held --self http://127.0.0.1:1 --timeout 500ms --max-upload 1GiB")
    expect ended.exit_code == 2 and ended.stdout == "" and ended.stderr.contains("answer")
  })
}

test "a second --self doesn't silently replace the first" {
  with_swarm(() => {
    arguments = command(:by_self, "--self")
    ended = run_command("{arguments} {peer_address("1")}")
    expect ended.exit_code == 2 and ended.stdout == "" and Peers.uploads.is_empty()

    set_health(mine, :restarts)
    expect run_command("{arguments} {peer_address(mine)}/").exit_code == 0
  })
}

test "with no files to hand over, there's no warning" {
  with_swarm([], () => {
    expect run_command(command(:by_id))
      == CommandResult { stdout: "Safe to leave: the folder holds no files.\n" }
  })
}

test "no file has a copy, and the warning about --id follows the report" {
  with_swarm([("a", "abc")], peer_count: 0, () => {
    expect run_command(command(:nobody_running)) == CommandResult {
      exit_code: 1,
      stdout: """
        NOT SAFE  a: 0 of 3 copies
        0 other peers answered, and 1 address didn't. (Private addresses are only tried if --allow lists them.)
        NOT SAFE to leave: 1 of 1 file could be lost.

        """,
      stderr: warning,
    }
  })
}

test "a peer that has answered as --id is followed to its new identifier and second address" {
  referred_as_new = each(false, true)
  with_swarm(() => {
    for name in ["186", "200"] { Peers.urls.swap_remove(name) }
    set_health(mine, :restarts)
    new_id = Peers.next_ids[mine]
    Peers.restarted["{mine}b"] = new_id
    Peers.leaving.push("{mine}b")
    Peers.urls.swap_remove(mine)
    referred_id = if referred_as_new { new_id } else { id_named(mine) }
    Peers.first_entries = ["\{\"id\":\"{referred_id}\",\"url\":\"{peer_address("{mine}b")}\"}"]

    ended = run_command("held --id {id_named(mine)} --peer {peer_address(mine)}")
    expect ended.exit_code == 1 and ended.stdout.count("2 of 3 copies") == 2 and ended.stderr == ""
    expect Set.of(Peers.uploads) == Set.of(["1", "129"])
  })
}

test "a private --self needs no --allow" {
  with_swarm(() => {
    Peers.urls[mine] = peer_address(mine).replace("127.0.0.1", "localhost")
    expect run_command("held --self {Peers.urls[mine]}").exit_code == 0
  })
}

test "progress tells of the wait for --self" {
  with_swarm(() => {
    set_peer(mine, :stall)
    expect run_command(command(:by_self, "--timeout 6s")).stderr
      .starts_with("hand-over: calling the first peers\n")
  })
}

type Digit = Int where 0 <= it < 64
type Typed = right | wrong_at(Digit)
type Health = running | restarts | down | hangs | gives_errors

fn Typed.text(self) -> Text {
  id = "{id_named(mine)}"
  :wrong_at(at) = self else return id
  "{id[..at]}f{id[at + 1..]}"
}

fn Health.answers(self) -> Bool { self is :running | :restarts }

fn set_health(name: Str, health: Health) {
  match health {
    :running => {}
    :restarts => Peers.next_ids[name] = Id { words: [id_named(name).words[0], 0, 0, 7] }
    :down => set_peer(name, :down, optional: true)
    :hangs => set_peer(name, :stall, optional: true)
    :gives_errors => set_peer(name, :status(500), optional: true)
  }
}

// Whether, of these peers, just the `count` nearest to the file have it.
fn is_on_nearest(text: Str, count: Size, among: List<Text>) -> Bool {
  Set.of(holders_of(text).filter(name => among.has(name)))
    == Set.of(ranked_for(text, among).first_items(count))
}

test "however I name my machine, I'm refused, or warned, or it's left out" (
  has_self: Bool,
  typed: Typed?,
  has_peer: Bool,
  health: Health,
  copies: FewCopies,
) {
  with_swarm(() => {
    Peers.stored[(mine, key_of("abc"))] = 3
    set_health(mine, health)
    var arguments = "held --copies {copies} --timeout 100ms"
    if has_self { arguments += " --self {peer_address(mine)}" }
    if typed is some(id) { arguments += " --id {id.text()}" }
    if has_peer { arguments += " --peer {peer_address("1")}" }

    // A wrong --id by itself is the one case in which my machine can't be told from the others.
    is_mistyped = typed is some(:wrong_at(_))
    if is_mistyped and not has_self { Peers.leaving = [] }
    ended = run_command(arguments)

    is_refused = if has_self {
      is_mistyped or not health.answers()
    } else {
      typed is none or not has_peer
    }

    if is_refused {
      expect ended.exit_code == 2 and ended.stdout == "" and Peers.uploads.is_empty()
      return
    }

    expect ended.stderr == if is_mistyped or not health.answers() { warning } else { "" }
    if is_mistyped and health.answers() { return }

    expect ended.exit_code == if copies <= 4 { 0 } else { 1 }
    expect ended.stdout.contains("\n4 other peers answered")
    for text in ["abc", ""] { expect is_on_nearest(text, copies, others()) }
  })
}

// ## Machines that leave together

test "two machines that leave together don't count on each other" {
  set_time_limit(120s)
  with_swarm(() => {
    for name in ["30", "60", "90", "150", "240"] { add_peer(name) }
    pair: List<Text> = [mine, "60"]
    Peers.leaving = pair
    staying = others().filter(name => not pair.has(name))
    texts = List.filled_by(100, number => "file {number}")
    for number, text in texts {
      write_file("both/{number}", text)
      for name in pair { Peers.stored[(name, key_of(text))] = text.size }
    }

    for (own, other) in [(mine, "60"), ("60", mine)] {
      ended = run_command("both --self {peer_address(own)} --also-leaving {peer_address(other)}")
      expect ended.exit_code == 0 and ended.stdout.contains("\n8 other peers answered.\n")
      expect Peers.uploads.size == 300  // They're all from the first run.
      for text in texts { expect is_on_nearest(text, 3, staying) }
    }
  })
}

test "another leaver is left out under a new identifier, and at another address" {
  with_swarm(() => {
    add_peer("186b")
    set_health("186", :restarts)
    Peers.leaving += ["186", "186b"]
    ended = run_command(command(:by_self, "--also-leaving {peer_address("186")} --copies 4"))
    expect ended.exit_code == 1 and ended.stdout.count("3 of 4 copies") == 2
    expect ended.stdout.contains("\n3 other peers answered.\n")
  })
}

test "the identifier that a leaver restarts under is left out at its other address too" {
  with_swarm(() => {
    add_peer("186b")
    set_health("186", :restarts)
    Peers.restarted["186b"] = Peers.next_ids["186"]
    Peers.leaving += ["186", "186b"]
    expect run_command(command(:by_id, "--copies 2 --also-leaving {peer_address("186")}")).exit_code
      == 0
    expect holders_of("abc") == ["129", "200"]
  })
}

test "another leaver that doesn't answer is refused before the folder is read" {
  folder = each("held", "gone")
  with_swarm(() => {
    arguments = command(:by_id, "--also-leaving http://127.0.0.1:1 --timeout 500ms", folder)
    expect run_command(arguments) == CommandResult {
      exit_code: 2,
      stderr: "hand-over: --also-leaving http://127.0.0.1:1 didn't answer\n",
    }

    expect Peers.uploads.is_empty()
  })
}

test "another leaver gives referrals, and needs no --allow" {
  with_swarm(() => {
    Peers.urls["186"] = peer_address("186").replace("127.0.0.1", "localhost")
    set_peer("1", :down)
    expect run_command(command(:by_id, "--copies 2 --also-leaving {Peers.urls["186"]}")).exit_code
      == 0
    expect holders_of("abc") == ["129", "200"]
  })
}

test "a leaver's answer only spares the warning if it's as --id" {
  (name, stderr) = each((mine, ""), ("186", warning))
  with_swarm(() => {
    set_health(mine, if name == mine { :restarts } else { :down })
    expect run_command(command(:by_id, "--copies 2 --also-leaving {peer_address(name)}")).stderr
      == stderr
  })
}

// At a second address, a machine that restarts may keep its first identifier or give its new one.
type SecondAddress = keeps_id | changes_id

data Goer { health: Health, second_address: SecondAddress?, is_named_twice: Bool, has_copy: Bool }

// Returns the options that name it.
fn Goer.set_up(self, name: Str) -> Text {
  set_health(name, @health)
  if @second_address is not none { add_peer("{name}b") }
  if @second_address is some(:changes_id) and Peers.next_ids.get(name) is some(id) {
    Peers.restarted["{name}b"] = id
  }

  for at in ["{name}", "{name}b"] {
    Peers.leaving.push(at)
    if @has_copy { Peers.stored[(at, key_of("abc"))] = 3 }
  }

  " --also-leaving {peer_address(name)}".repeat(if @is_named_twice { 2 } else { 1 })
}

test "whichever machines I name, I'm refused, or the files go to the nearest of those that stay" (
  goers: [Goer?; 3],
  has_self: Bool,
  names_own_too: Bool,
  copies: FewCopies,
) {
  set_time_limit(120s)
  with_swarm(() => {
    start: Start = if has_self { :by_self } else { :by_id }
    var arguments = command(start, "--copies {copies} --timeout 100ms")
    if names_own_too { arguments += " --also-leaving {peer_address(mine)}" }

    var staying: List<Text> = ["1"]
    for i, name in ["129", "186", "200"] {
      if goers[i] is some(goer) { arguments += goer.set_up(name) } else { staying.push(name) }
    }

    ended = run_command(arguments)
    if goers.any(goer => goer is some(named) and not named.health.answers()) {
      expect ended.exit_code == 2 and ended.stdout == "" and Peers.uploads.is_empty()
      expect ended.stderr.contains("--also-leaving") and ended.stderr.contains("didn't answer")
      return
    }

    expect ended.exit_code == if copies <= staying.size { 0 } else { 1 }
    expect ended.stdout.count(": {min(copies, staying.size)} of {copies} cop") == 2
    expect ended.stdout.contains("\n{staying.size.with_noun("other peer")} answered.\n")
    expect ended.stderr == ""
    for text in ["abc", ""] { expect is_on_nearest(text, copies, staying) }
  })
}

// ## With limits

fn totals(sent: Str, to_send: Str, lone_files: Int) -> Text {
  "\nBytes sent: {sent}. Bytes still to send: {to_send}. Files with no other copy: {lone_files}.\n"
}

test "a limit adds the totals, and holds nothing back" {
  limits =
    each("--max-upload 0", "--stop-after 1ms --rate 500kB --max-upload 20GB", "--stop-after 1h")
  with_swarm([("a.txt", "hello\n")], peer_count: 0, () => {
    ended = run_command(command(:nobody_running, limits))
    expect ended.exit_code == 1 and ended.stdout == """
      NOT SAFE  a.txt: 0 of 3 copies
      0 other peers answered, and 1 address didn't. (Private addresses are only tried if --allow lists them.)
      Bytes sent: 0. Bytes still to send: 18. Files with no other copy: 1.
      NOT SAFE to leave: 1 of 1 file could be lost.

      """
  })
}

test "identical files are one to send, but each has a line with no other copy" {
  (copies, to_send) = each((200, "1,200"), (Int.max_value(), "55,340,232,221,128,654,842"))
  limits = each("--max-upload 1MiB", "--rate 1MiB")
  with_swarm(
    [("a.txt", "hello\n"), ("empty", ""), ("sub/twin.txt", "hello\n")],
    peer_count: 0,
    () => {
      ended = run_command(command(:by_self, "{limits} --copies {copies}"))
      expect ended.exit_code == 1
        and ended.stdout.count(": 0 of {copies.with_commas()} copies\n") == 3
      expect ended.stdout.contains(totals("0", to_send, 3))
    },
  )
}

test "an upload that's turned down is charged" {
  text = "a".repeat(100)
  with_swarm(by_initial([text]), () => {
    Peers.upload_statuses[ranked_for(text)[0]] = 507
    ended = run_command(command(:by_self, "--max-upload 300"))
    expect ended.exit_code == 1 and Peers.uploads.size == 3
    expect ended.stdout.contains("a: 2 of 3 copies")
    expect ended.stdout.contains("2 sent, 1 full; held back by --max-upload\n")
    expect ended.stdout.contains(totals("300", "100", 0))
  })
}

// A part of a file's line, which names the peers at these places in its ranking.
fn on_peers(text: Str, places: [Int]) -> Text {
  ranked = ranked_for(text)
  " on " + places.map(place => copy "{id_named(ranked[place - 1])}".first_bytes(8)).join(" ")
}

fn put_copies(text: Str, places: [Int]) {
  ranked = ranked_for(text)
  for place in places { Peers.stored[(ranked[place - 1], key_of(text))] = text.size }
}

test "copies on farther peers make a file safe, and its line names the nearest" {
  places: List<Int> = each([4, 5, 6], [4, 5, 6, 7, 8])
  text = "a".repeat(100)
  with_swarm(by_initial([text]), peer_count: 8, () => {
    put_copies(text, places)
    ended = run_command(command(:by_self, "--max-upload 0"))
    expect ended.exit_code == 0 and Peers.uploads.is_empty()
    expect ended.stdout.starts_with("safe      a: 3 of 3 copies{on_peers(text, [4, 5, 6])}\n")
    expect ended.stdout.contains(totals("0", "0", 0))
  })
}

test "a file that's safe on farther peers is sent to nearer ones as far as the limit allows" {
  (limit, uploaded, named) =
    each((100, 1, [1, 4, 5]), (299, 2, [1, 2, 4]), (300, 3, [1, 2, 3]), (9000, 3, [1, 2, 3]))
  text = "a".repeat(100)
  with_swarm(by_initial([text]), peer_count: 8, () => {
    put_copies(text, [4, 5, 6])
    ended = run_command(command(:by_self, "--max-upload {limit}"))
    expect ended.exit_code == 0 and Peers.uploads == ranked_for(text)[..uploaded]
    expect ended.stdout.starts_with(
      "safe      a: 3 of 3 copies{on_peers(text, named)}, {uploaded} sent\n"
    )
  })
}

test "the rarest files go first, and a second run sends what's still to send" {
  is_enough = each(true, false)
  (a, b, c, d) = ("a".repeat(100), "b".repeat(200), "c".repeat(50), "d".repeat(1000))
  with_swarm(by_initial([a, b, c, d]), peer_count: 5, () => {
    put_copies(c, [1, 2])
    first = run_command(command(:by_self, "--jobs 1 --max-upload 450"))
    expect first.exit_code == 1 and Peers.bodies == [a, b, a, c]
    expect first.stdout == """
      safe      c: 3 of 3 copies{on_peers(c, [1, 2, 3])}, 1 sent
      NOT SAFE  a: 2 of 3 copies{on_peers(a, [1, 2])}, 2 sent; held back by --max-upload
      NOT SAFE  b: 1 of 3 copies{on_peers(b, [1])}, 1 sent; held back by --max-upload
      NOT SAFE  d: 0 of 3 copies; held back by --max-upload
      5 other peers answered.
      Bytes sent: 450. Bytes still to send: 3,500. Files with no other copy: 1.
      NOT SAFE to leave: 3 of 4 files could be lost.

      """

    if is_enough {
      second = run_command(command(:by_self, "--max-upload 3500"))
      expect second.exit_code == 0 and second.stdout.contains(totals("3,500", "0", 0))
    } else {
      second = run_command(command(:by_self, "--jobs 1 --max-upload 3499"))
      expect second.exit_code == 1 and second.stdout.count("NOT SAFE  ") == 1
      expect second.stdout.contains("NOT SAFE  d: 2 of 3 copies")
      expect second.stdout.contains(totals("2,500", "1,000", 0))
    }
  })
}

test "each retry of an upload is charged" {
  text = "a".repeat(100)
  with_swarm(by_initial([text]), () => {
    Peers.upload_statuses[ranked_for(text)[0]] = 503
    ended = run_command(command(:by_self, "--max-upload 299"))
    expect Peers.uploads.size == 2 and ended.stdout.contains(totals("200", "300", 1))
    expect ended.stdout.starts_with("NOT SAFE  a: 0 of 3 copies; held back by --max-upload\n")
  })
}

test "with a limit, progress says which step the run is at" {
  with_swarm(by_initial(["abc"]), peer_count: 2, () => {
    for name in ["1", "129"] { set_peer(name, :slow(11s)) }
    told = run_command(command(:by_self, "--max-upload 1kB --copies 2 --timeout 1m")).stderr
    for step in ["looking for copies", "sending copy 1", "sending copy 2"] {
      expect told.contains("hand-over: 0 of 1 files done, {step}\n")
    }
  })
}

test "a leaver's copy isn't among those that are found" {
  text = "a".repeat(100)
  with_swarm(by_initial([text]), peer_count: 8, () => {
    put_copies(text, [4, 5, 6])
    ended = run_command(
      command(:by_self, "--max-upload 0 --also-leaving {peer_address(ranked_for(text)[3])}")
    )
    expect ended.exit_code == 1
    expect ended.stdout.contains(
      "2 of 3 copies{on_peers(text, [5, 6])}; held back by --max-upload\n"
    )
  })
}

test "a file that has changed isn't in the totals" {
  with_swarm(by_initial(["abc", "de"]), peer_count: 3, () => {
    set_peer("1", :slow(2s))
    process = start_command(command(:by_self, "--max-upload 0"))
    wait(1s)
    write_file("held/a", "something else")
    expect process.wait_for_exit(1m) == 1 and process.stdout().contains(totals("0", "6", 1))
  })
}

test "an empty file fits in any --max-upload, and an empty folder has totals too" {
  with_swarm([], peer_count: 3, () => {
    expect "\n" + run_command(command(:by_self, "--max-upload 0")).stdout
      == totals("0", "0", 0) + "Safe to leave: the folder holds no files.\n"

    write_file("held/empty", "")
    expect run_command(command(:by_self, "--max-upload 0")).exit_code == 0
  })
}

test "an upload under way is broken off at --stop-after, which isn't held against its peer" {
  // The second time, the budget is gone too, but the time was what stopped the upload.
  more = each("", "--max-upload 100")
  with_swarm(by_initial(["a".repeat(100)]), peer_count: 3, () => {
    for name in Peers.urls.keys() { Peers.upload_statuses[name] = 500 }
    Peers.upload_delay_ms = 3_600_000
    seconds = seconds_for(() => {
      ended = run_command(command(:by_self, "--stop-after 2s {more}"))
      expect ended.exit_code == 1 and ended.stdout.contains(totals("100", "300", 1))
      expect ended.stdout.starts_with(
        "NOT SAFE  a: 0 of 3 copies; held back by --stop-after\n3 other peers answered.\n"
      )
    })

    expect seconds == 2 and Peers.uploads.size == 1
  })
}

test "--stop-after counts from the start of the run, and copies are still found after it" {
  (more, limit) = each(("", "--stop-after"), ("--max-upload 2", "--max-upload"))
  with_swarm(by_initial(["abc", "de"]), () => {
    set_peer(mine, :slow(3s))
    put_copies("de", [2, 3, 4])
    ended = run_command(command(:by_self, "--stop-after 2s {more}"))
    expect ended.exit_code == 1 and Peers.uploads.is_empty()
    expect ended.stdout.starts_with(
      "safe      d: 3 of 3 copies{on_peers("de", [2, 3, 4])}\n"
        + "NOT SAFE  a: 0 of 3 copies; held back by {limit}\n"
    )
  })
}

test "--rate is for all of the uploads together" {
  texts = "abcdefgh".char_list().map(letter => "{letter}".repeat(65_536))
  with_swarm(by_initial(texts), peer_count: 3, () => {
    expect seconds_for(() => {
      expect run_command(command(:by_self, "--rate 256KiB")).exit_code == 0
    }) == 5
  })
}

test "waiting for --rate is no stall, and doesn't use up an upload's time" {
  with_swarm(by_initial(["a".repeat(1000)]), peer_count: 3, () => {
    seconds = seconds_for(() => {
      expect run_command(command(:by_self, "--copies 1 --rate 200 --timeout 100ms")).exit_code == 0
    })

    expect seconds == 4 and Peers.uploads.size == 1
  })
}

test "waiting for --rate is no stall, even if each byte waits for longer than a stall may last" {
  set_time_limit(120s)
  with_swarm([], peer_count: 1, () => {
    for number in 0..245 { write_file("held/{number}", number.zero_pad(3)) }
    options = "--copies 1 --jobs 245 --rate 1 --timeout 100ms"
    expect start_command(command(:by_self, options)).wait_for_exit(1h) == 0
    expect Peers.uploads.size == 245
  })
}

test "a file that the rate can't carry in the time that's left isn't started" {
  small = "a".repeat(1000)
  with_swarm(by_initial([small, "b".repeat(1 << 20)]), peer_count: 3, () => {
    ended = run_command(command(:by_self, "--rate 10KiB --stop-after 5s"))
    expect ended.exit_code == 1 and Peers.bodies == [small, small, small]
    expect ended.stdout.starts_with("safe      a: 3 of 3 copies")
    expect ended.stdout.contains("b: 0 of 3 copies; held back by --stop-after\n")
    expect ended.stdout.contains(totals("3,000", "3,145,728", 1))
  })
}

test "files that each have time enough don't share the rate until none arrives" {
  texts = "abcdefgh".char_list().map(letter => "{letter}".repeat(10_000))
  with_swarm(by_initial(texts), peer_count: 3, () => {
    ended = run_command(command(:by_self, "--rate 1kB --stop-after 55s --copies 1"))
    expect ended.stdout.contains(totals("50,000", "30,000", 3))
    expect ended.stdout.count("0 of 1 copy; held back by --stop-after\n") == 3
  })
}

test "a file that waited for the rate gets the time that another didn't need" {
  (a, b) = ("a".repeat(400), "b".repeat(401))
  with_swarm(by_initial([a, b]), peer_count: 3, () => {
    // The first goes out at once, since that much of the rate has been saved up.
    expect run_command(command(:by_self, "--rate 1kB --stop-after 700ms --copies 1")).exit_code == 0
  })
}

// ## A peer that I give by host name, and that the others list by number

fn by_host_name(name: Str) -> Text {
  "--peer {peer_address(name).replace("127.0.0.1", "localhost")}"
}

fn uploads_to(name: Str) -> Int { Peers.uploads.count(peer => peer == name) }

test "a peer that has lost a file isn't sent it at its other address" {
  is_given = each(false, true)
  (a, e) = ("a".repeat(100), "e".repeat(100))
  with_swarm(by_initial([a, e]), peer_count: 3, () => {
    [nearest, next, _] = ranked_for(a) else panic("there are three")
    expect ranked_for(e)[0] == nearest
    Peers.evicting.push(nearest)
    ended = run_command(
      command(:by_self, "--copies 1 --jobs 1 {if is_given { by_host_name(nearest) } else { "" }}")
    )
    expect ended.exit_code == 0 and uploads_to(nearest) == 2 and holders_of(a) == [next]
    expect ended.stdout.contains("a: 1 of 1 copy{on_peers(a, [2])}, 1 sent, 1 lost it\n")
  })
}

test "a peer that's full, or has had its three tries, isn't sent the file at its other address" {
  is_given = each(false, true)
  (status, limit, uploads, words) =
    each((507, "--max-upload 400", 1, "1 full"), (500, "", 3, "1 refused"))
  text = "a".repeat(100)
  with_swarm(by_initial([text]), () => {
    nearest = ranked_for(text)[0]
    Peers.upload_statuses[nearest] = status
    ended =
      run_command(command(:by_self, "{limit} {if is_given { by_host_name(nearest) } else { "" }}"))
    expect ended.exit_code == 0 and uploads_to(nearest) == uploads
    expect ended.stdout.contains(", 3 sent, {words}\n")
    if limit != "" { expect ended.stdout.contains(totals("400", "0", 0)) }
  })
}

// ## A peer whose uploads fail

// Of four other peers, 186 is among the three nearest for ten of the twenty files.
fn write_twenty_files() {
  texts = List.filled_by(200, number => number.zero_pad(100))
  near = texts.filter(text => ranked_for(text)[3] != "186")
  far = texts.filter(text => ranked_for(text)[3] == "186")
  for text in near[..10] + far[..10] { write_file("held/{text.last_bytes(3)}", text) }
}

test "a peer that fails every upload is given up on after three files, unless it's only busy" {
  (status, limit, uploads) = each((500, "--max-upload 6900", 9), (500, "", 9), (503, "", 30))
  with_swarm([], () => {
    write_twenty_files()
    Peers.upload_statuses["186"] = status
    ended = run_command(command(:by_self, "--jobs 1 {limit}"))
    expect ended.exit_code == 0 and uploads_to("186") == uploads
    expect ended.stdout.count(", 3 sent, 1 refused\n") == 10
    if limit != "" { expect ended.stdout.contains(totals("6,900", "0", 0)) }
  })
}

test "a peer that has accepted an upload isn't given up on" {
  with_swarm([], () => {
    write_twenty_files()
    Peers.next_statuses["186"] = [201] + List.filled(12, 500)
    expect run_command(command(:by_self, "--jobs 1")).exit_code == 0
    expect Peers.stored.count((at, _) => at.0 == "186") == 6
  })
}

table Reply   | status: Int {
  hangs_up    | 0
  error       | 500
  bad_gateway | 502
  last_error  | 599
  busy        | 503
  too_slow    | 408
  too_many    | 429
  full        | 507
  forbidden   | 403
  stored      | 201
}

type FileSize = Int where 1 <= it <= 9
type Try = Int where 0 <= it < 3

// The peer answers 500 to each try, apart from one that may go otherwise.
data TriedFile { size: FileSize, exception: (Try, Reply)? }

type TriedFiles = List<TriedFile> where it.size <= 6

// The rule on failing peers in NOTES.md, worked out plainly. Each upload is the file's bytes and
// the status for it.
fn plain_tries(files: [TriedFile]) -> List<(Text, Int)> {
  var uploads = List<(Text, Int)>(), wasted_sizes = List<Int>(), no_room_for = 100
  for number, file in files {
    has_accepted = uploads.any(((_, status)) => status == 201)
    is_given_up = not has_accepted and wasted_sizes.count(size => size <= 2 * file.size) >= 3
    if is_given_up or file.size >= no_room_for { continue }

    var failures = 0
    for attempt in 0..3 {
      status = if file.exception is some((at, reply)) and at == attempt {
        reply.status
      } else {
        500
      }

      uploads.push(("{number}".repeat(file.size), status))
      if status == 507 { no_room_for = file.size }
      if status is 201 | 403 | 507 { break }
      if status is 0 | 500 | 502 | 599 { failures += 1 }
    }

    if failures == 3 { wasted_sizes.push(file.size) }
  }

  uploads
}

test "however a peer answers, it gets just the uploads of a plain model" (
  first_sizes: [FileSize; 2],
  more: TriedFiles,
) {
  set_time_limit(120s)
  files = first_sizes.map(size => TriedFile { size, exception: none }) + more
  with_swarm(
    by_initial(List.filled_by(files.size, i => "{i}".repeat(files[i].size))),
    peer_count: 1,
    () => {
      expected = plain_tries(files)
      Peers.next_statuses["1"] = expected.map(((_, status)) => status)
      _ = run_command(command(:by_self, "--copies 1 --jobs 1"))
      expect Peers.bodies == expected.map(((body, _)) => body)
    },
  )
}

// ## The record

const old_record = "an older and longer record\n".repeat(12)

const hello_line = "5891b5b522d5df086d0ff0b110fbd9d21bb4fc7163af34d08286a2e846f6be03\t6\t-\t"

fn make_link(at: Path, target: Path) {
  main_host().run_function(() => file_details.make_symlink(target, at) catch e { panic("{e}") })
}

// A file's line in the record, which names the peers at these places in its ranking.
fn recorded_line(text: Str, places: [Int]) -> Text {
  ranked = ranked_for(text)
  urls = places.map(place => Peers.urls[ranked[place - 1]]).join(" ")
  "{key_of(text)}\t{text.size}\t{urls}\t{text.first_bytes(1)}\n"
}

test "the record replaces an older one, but not in a run that's refused" {
  with_swarm(
    [("a.txt", "hello\n"), ("empty", ""), ("sub/twin.txt", "hello\n")],
    peer_count: 0,
    () => {
      write_file("out/where.tsv", old_record)
      expect run_command(command(:nobody_running, "--record out/where.tsv")) == CommandResult {
        exit_code: 1,
        stdout: """
          NOT SAFE  a.txt: 0 of 3 copies
          NOT SAFE  empty: 0 of 3 copies
          NOT SAFE  sub/twin.txt: 0 of 3 copies
          0 other peers answered, and 1 address didn't. (Private addresses are only tried if --allow lists them.)
          NOT SAFE to leave: 3 of 3 files could be lost.

          """,
        stderr: warning,
      }

      saved = "{hello_line}a.txt\n"
        + "e3b0c44298fc1c149afbf4c8996fb92427ae41e4649b934ca495991b7852b855\t0\t-\tempty\n"
        + "{hello_line}sub/twin.txt\n"
      expect read_file("out/where.tsv") == saved

      refused = run_command("held --self http://127.0.0.1:1 --timeout 500ms --record out/where.tsv")
      expect refused.exit_code == 2 and refused.stdout == "" and refused.stderr.contains("answer")
      expect read_file("out/where.tsv") == saved

      // Nothing else was left beside it.
      expect run_command(
        command(:nobody_running, "--copies 1 --max-upload 0", folder: "out")
      ).stdout == """
        NOT SAFE  where.tsv: 0 of 1 copy
        0 other peers answered, and 1 address didn't. (Private addresses are only tried if --allow lists them.)
        Bytes sent: 0. Bytes still to send: 232. Files with no other copy: 1.
        NOT SAFE to leave: 1 of 1 file could be lost.

        """
    },
  )
}

test "the record can be a new file, and the run ends just as without it" {
  name = each("first.tsv", "held.tsv", "held/../first.tsv")
  with_swarm([("a.txt", "hello\n")], peer_count: 0, () => {
    without = run_command(command(:nobody_running, "--max-upload 0"))
    expect run_command(command(:nobody_running, "--max-upload 0 --record {name}")) == without
    expect read_file(name.trim_prefix("held/../")) == "{hello_line}a.txt\n"
  })
}

test "a folder with no files gives an empty record" {
  with_swarm([], peer_count: 0, () => {
    write_file("where.tsv", old_record)
    expect run_command(command(:by_self, "--record where.tsv")).exit_code == 0
      and read_file("where.tsv") == ""
  })
}

test "the record has a file's nearest peers, and then only the name of a link" {
  text = "z".repeat(1500)
  with_swarm(by_initial([text]), peer_count: 5, () => {
    make_link("held/b", "nowhere")
    expect run_command(command(:by_self, "--record where.tsv")).exit_code == 1
    expect read_file("where.tsv") == recorded_line(text, [1, 2, 3]) + "-\t-\t-\tb\n"
  })
}

test "with a limit, the record has only the copies that the report names" {
  text = "a".repeat(100)
  with_swarm(by_initial([text]), peer_count: 8, () => {
    put_copies(text, [4, 5, 6])
    expect run_command(command(:by_self, "--max-upload 100 --record where.tsv")).exit_code == 0
    expect read_file("where.tsv") == recorded_line(text, [1, 4, 5])
  })
}

test "a record that can't be saved exits with 3, after the report and before the warning" {
  with_swarm(by_initial(["abc"]), peer_count: 0, () => {
    write_file("where.tsv", old_record)
    main_host().edit_disk(disk => disk.free_bytes = 10)
    ended = run_command(command(:nobody_running, "--record where.tsv"))
    expect ended.exit_code == 3 and ended.stdout == run_command(command(:nobody_running)).stdout
    expect ended.stderr.lines()[0].contains("--record") and ended.stderr.ends_with(warning)
    expect read_file("where.tsv") == old_record
  })
}

test "a record that I have no right to write doesn't stop the hand-over" {
  path: Path = each("out", "out/where.tsv")
  with_swarm(by_initial(["abc"]), peer_count: 3, () => {
    write_file("out/where.tsv", old_record)
    main_host().run_function(() => file_details.chmod(path, 0o555) catch e { panic("{e}") })
    ended = run_command(command(:by_self, "--record out/where.tsv"))
    expect ended.exit_code == 3 and ended.stderr.contains("--record")
    expect holders_of("abc").size == 3 and read_file("out/where.tsv") == old_record
  })
}

test "a record whose folder is removed during the first upload is lost, but not the report" {
  with_swarm(by_initial(["abc"]), peer_count: 3, () => {
    write_file("out/where.tsv", old_record)
    for name in ["1", "129", "186"] { set_peer(name, :slow(1s)) }
    process = start_command(command(:by_self, "--record out/where.tsv"))
    scenarios.wait_for(1m, () => not Peers.uploads.is_empty())
    main_host().run_function(() => io.remove_tree("out") catch e { panic("{e}") })

    expect process.wait_for_exit(1m) == 3 and process.stderr().contains("--record")
    expect process.stdout().ends_with("Safe to leave: 1 file, each confirmed by 3 other peers.\n")
    expect read_file("out/where.tsv") is none
  })
}

test "the record is saved even if the report can't be written" {
  with_swarm(by_initial(["abc"]), peer_count: 3, () => {
    process = start_command(command(:by_self, "--record where.tsv"))
    process.close_output()
    expect process.wait_for_exit(1m) == 3 and process.stderr().contains("the report was lost")
    expect read_file("where.tsv") == recorded_line("abc", [1, 2, 3])
  })
}

test "a --record that's a folder, or has no folder, is refused before anyone is called" {
  (name, complaint) = each(
    ("out", "it's a folder"),
    ("out/", "it's a folder"),
    (".", "it's a folder"),
    ("to_out", "it's a folder"),
    ("missing/where.tsv", "no such file or folder"),
    ("missing/../where.tsv", "no such file or folder"),
    ("to_missing", "access is denied"),  // The runtime won't follow such a link.
    ("missing/", "no such file or folder"),
    ("missing/.", "no such file or folder"),
    ("out/note/", "no such file or folder"),
    ("out/note/where.tsv", "it isn't a folder"),
  )
  with_swarm(by_initial(["abc"]), peer_count: 3, () => {
    write_file("out/note", "x\n")
    make_link("to_out", "out")
    make_link("to_missing", "missing/where.tsv")
    ended = run_command(command(:by_self, "--record {name}"))
    expect ended.exit_code == 2 and ended.stdout == ""
    expect ended.stderr.contains("--record") and ended.stderr.contains(complaint)
    expect Peers.questions.is_empty() and Peers.uploads.is_empty()
    expect read_file("out/note") == "x\n"
  })
}

test "the record can't go among my own files, however it's spelled" {
  folder = each("held", "held/", "alias")
  name = each("held/a", "held/new", "./held/../held/a", "alias/a", "to_a", "to_new")
  with_swarm(by_initial(["abc"]), peer_count: 3, () => {
    make_link("alias", "held")
    make_link("to_a", "held/a")
    make_link("to_new", "held/new")
    ended = run_command(command(:by_self, "--record {name}", folder))
    expect ended.exit_code == 2 and ended.stdout == "" and Peers.questions.is_empty()
    expect ended.stderr.contains("--record must be outside the folder")
    expect read_file("held/a") == "abc" and read_file("held/new") is none
  })
}

test "the record doesn't follow a link to one of my files that's made during the run" {
  with_swarm(by_initial(["abc"]), peer_count: 3, () => {
    set_peer("1", :slow(2s))
    process = start_command(command(:by_self, "--record where.tsv"))
    wait(1s)
    make_link("where.tsv", "held/a")
    expect process.wait_for_exit(1m) == 3 and process.stderr().contains("--record")
    expect read_file("held/a") == "abc"
  })
}

test "the record follows a link that leads outside my folder" {
  with_swarm(by_initial(["abc"]), peer_count: 3, () => {
    write_file("out/note", "x")
    make_link("latest", "out/where.tsv")
    expect run_command(command(:by_self, "--record latest")).exit_code == 0
    expect read_file("out/where.tsv") == recorded_line("abc", [1, 2, 3])
  })
}

// ## With nobody running

test "two addresses at which nobody is running are both counted as silent" {
  with_swarm([("a.txt", "hello\n")], peer_count: 0, () => {
    ended = run_command(command(:nobody_running, "--peer http://localhost:1"))
    expect ended.exit_code == 1 and ended.stdout == """
      NOT SAFE  a.txt: 0 of 3 copies
      0 other peers answered, and 2 addresses didn't. (Private addresses are only tried if --allow lists them.)
      NOT SAFE to leave: 1 of 1 file could be lost.

      """

    refused = run_command(command(:nobody_running, "--also-leaving http://localhost:1"))
    expect refused.exit_code == 2
      and refused.stdout == ""
      and refused.stderr.contains("--also-leaving")
  })
}

test "two spellings of one address are counted as one that's silent" {
  with_swarm([("a.txt", "hello\n")], peer_count: 0, () => {
    ended = run_command(command(:nobody_running, "--peer HTTP://127.0.0.1:1/"))
    expect ended.exit_code == 1 and ended.stdout == """
      NOT SAFE  a.txt: 0 of 3 copies
      0 other peers answered, and 1 address didn't. (Private addresses are only tried if --allow lists them.)
      NOT SAFE to leave: 1 of 1 file could be lost.

      """
  })
}

test "files are listed in the order of their names' bytes, with control characters replaced" {
  with_swarm([("b", "1\n"), ("a\tb", "2\n"), ("Z", "3\n"), ("é", "4\n")], peer_count: 0, () => {
    ended = run_command(command(:nobody_running, "--copies 1"))
    expect ended.exit_code == 1 and ended.stdout == """
      NOT SAFE  Z: 0 of 1 copy
      NOT SAFE  a\u{FFFD}b: 0 of 1 copy
      NOT SAFE  b: 0 of 1 copy
      NOT SAFE  é: 0 of 1 copy
      0 other peers answered, and 1 address didn't. (Private addresses are only tried if --allow lists them.)
      NOT SAFE to leave: 4 of 4 files could be lost.

      """
  })
}

test "the bytes still to send add up over the files and their copies" {
  with_swarm([("a.txt", "hello\n"), ("b.txt", "hi\n")], peer_count: 0, () => {
    ended = run_command(command(:nobody_running, "--copies 1000 --stop-after 1h"))
    expect ended.exit_code == 1 and ended.stdout == """
      NOT SAFE  a.txt: 0 of 1,000 copies
      NOT SAFE  b.txt: 0 of 1,000 copies
      0 other peers answered, and 1 address didn't. (Private addresses are only tried if --allow lists them.)
      Bytes sent: 0. Bytes still to send: 9,000. Files with no other copy: 2.
      NOT SAFE to leave: 2 of 2 files could be lost.

      """
  })
}

test "no file is called changed by one run after another" {
  with_swarm(
    [(".hidden", "one\n"), ("deep/er/b", "three\n"), ("twin", "one\n")],
    peer_count: 0,
    () => {
      for (options, copies, to_send) in [
        ("--copies 2 --max-upload 1kB", "2 copies", some("20")),
        ("--copies 1 --record where.tsv", "1 copy", none),
        ("--copies 1 --max-upload 0", "1 copy", some("10")),
      ] {
        ended = run_command(command(:nobody_running, options))
        expect ended.exit_code == 1
          and ended.stdout
            == [".hidden", "deep/er/b", "twin"]
                .map(name => "NOT SAFE  {name}: 0 of {copies}\n")
                .join("")
              + "0 other peers answered, and 1 address didn't. "
              + "(Private addresses are only tried if --allow lists them.)"
              + (to_send.map(bytes => totals("0", bytes, 3)) else "\n")
              + "NOT SAFE to leave: 3 of 3 files could be lost.\n"
      }

      refused = run_command(command(:nobody_running, "--record held/deep/where.tsv"))
      expect refused.exit_code == 2 and refused.stdout == "" and refused.stderr.contains("outside")
    },
  )
}

// ## When things go wrong

test "whatever fails, leaving is only called safe if the copies exist" {
  with_swarm(() => {
    if simulate(() => run_command(command(:by_id, "--copies 2"))).exit_code == 0 {
      expect holders_of("abc").size >= 2 and holders_of("").size >= 2
    }

    expect run_command(command(:by_id, "--copies 2")).exit_code == 0
    expect holders_of("abc").has("129") and holders_of("abc").has("186")
  })
}

test "whatever fails, named leavers get no file, and don't make up the copies" {
  with_swarm(() => {
    Peers.leaving.push("186")
    Peers.stored[("186", key_of("abc"))] = 3
    arguments = command(:by_self, "--also-leaving {peer_address("186")}")
    if simulate(() => run_command(arguments)).exit_code == 0 {
      expect holders_of("abc") == ["1", "129", "186", "200"]
      expect holders_of("") == ["1", "129", "200"]
    }
  })
}

test "whatever fails, the limits are kept, and leaving is only called safe if the copies exist" {
  (limits, most) = each(("--max-upload 5", 5), ("--max-upload 9 --rate 2 --stop-after 4s", 9))
  with_swarm(() => {
    if simulate(() => run_command(command(:by_id, "--copies 2 {limits}"))).exit_code == 0 {
      expect holders_of("abc").size >= 2 and holders_of("").size >= 2
    }

    expect Peers.bodies.sum(body => body.size) <= most
  })
}

test "whatever fails, the record is the old one, or else the whole new one" {
  with_swarm([("a.txt", "hello\n")], peer_count: 0, () => {
    write_file("where.tsv", old_record)
    ended = simulate(() => run_command(command(:nobody_running, "--record where.tsv")))
    saved = read_file("where.tsv") else panic("the record is gone")

    // A file that the disk failed to read has a line with no count.
    is_new = saved == "{hello_line}a.txt\n" or saved == "-\t-\t-\ta.txt\n"
    expect is_new or saved == old_record
    if ended.exit_code == 1 { expect is_new }
    if ended.stdout == "" and not ended.stderr.contains("the report was lost") {
      expect saved == old_record
    }

    expect read_file("held/a.txt") == "hello\n"
  })
}

test "a run that's stopped before its report leaves the record as it was" {
  signal = each(unix.SignalKind.int, :term, :kill)
  has_old = each(false, true)
  with_swarm(by_initial(["abc"]), peer_count: 3, () => {
    if has_old { write_file("where.tsv", old_record) }
    set_peer("1", :slow(2s))
    process = start_command(command(:by_self, "--record where.tsv"))
    scenarios.wait_for(1m, () => not Peers.uploads.is_empty())
    process.signal(signal)
    expect process.wait_for_exit(1m) is not none and process.stdout() == ""
    expect read_file("where.tsv") == if has_old { old_record } else { none }
  })
}

test "two runs that save one record at once leave the whole of one" {
  with_swarm([], peer_count: 0, () => {
    folders: List<Text> = ["one", "other"]
    for folder in folders { write_file("{folder}/in_{folder}", "hello\n") }
    endings = simulate(
      only: [],
      () => tasks.map(
        folders,
        folder => run_command(command(:nobody_running, "--record where.tsv", folder)),
      ),
    )
    expect endings.all(ended => ended.exit_code == 1)
    expect folders.any(folder => read_file("where.tsv") == "{hello_line}in_{folder}\n")
  })
}

test "two machines can be retired at the same time" {
  with_swarm(() => {
    Peers.leaving.push("186")
    endings = simulate(only: [], () => tasks.map([(mine, "186"), ("186", mine)], ((own, other)) => {
      run_command("held --self {peer_address(own)} --also-leaving {peer_address(other)} --copies 2")
    }))

    expect endings.all(ended => ended.exit_code == 0)
    expect holders_of("abc") == ["129", "200"] and holders_of("") == ["129", "200"]
  })
}

test "two runs at once, on flaky peers, only call leaving safe if the copies exist" {
  with_swarm(() => {
    for name in Peers.urls.keys() { set_peer(name, :flaky(30), optional: true) }
    endings =
      simulate(only: [], () => tasks.map_index(2, _ => run_command(command(:by_id, "--copies 2"))))
    expect endings.all(ended => ended.exit_code is 0 | 1)
    if endings.any(ended => ended.exit_code == 0) {
      expect holders_of("abc").size >= 2 and holders_of("").size >= 2
    }
  })
}

test "a wrong command line or a missing folder exits with 2" {
  with_swarm(() => {
    (arguments, complaint) = each(
      (command(:by_id, "--copies 0"), "--copies"),
      (command(:by_id, "--timeout 0s"), "--timeout"),
      (command(:by_id, "--max-upload lots"), "--max-upload"),
      (command(:by_id, "--max-upload -1"), "--max-upload"),
      (command(:by_id, "--max-upload 8589934592GiB"), "--max-upload"),
      (command(:by_id, "--stop-after 0s"), "--stop-after"),
      (command(:by_id, "--stop-after -1s"), "--stop-after"),
      (command(:by_id, "--stop-after soon"), "--stop-after"),
      (command(:by_id, "--rate 0"), "--rate"),
      (command(:by_id, "--rate 0kB"), "--rate"),
      (command(:by_id, "--rate 1.5MB"), "--rate"),
      (command(:by_id, "--id 12"), "64 hexadecimal digits"),
      (command(:by_id, "--id {"a".repeat(63)}"), "64 hexadecimal digits"),
      (command(:by_id, "--peer ftp://a.example"), "--peer must be like"),
      ("held --self http://127.0.0.1:1/files", "--self must be like"),
      (command(:by_id, "--also-leaving http://127.0.0.1:1/files"), "--also-leaving must be like"),
      ("held --also-leaving {peer_address("186")} --peer {peer_address("1")}", "--id"),
      ("held --also-leaving {peer_address("186")} --id {id_named(mine)}", "--peer"),
      (command(:by_id, "--allow a/b"), "--allow must be like"),
      ("held --id {id_named(mine)}", "--peer"),
      ("held --peer {peer_address("1")}", "--id"),
      (command(:by_id, folder: "gone"), `"gone": no such file or folder`),
    )
    ended = run_command(arguments)
    expect ended.exit_code == 2 and ended.stdout == "" and ended.stderr.contains(complaint)
  })
}

test "a report that can't be written exits with 3" {
  with_swarm(() => {
    process = start_command(command(:by_id))
    process.close_output()
    expect process.wait_for_exit(1m) == 3
  })
}
