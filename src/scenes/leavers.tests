// Naming my own machine, and others that leave with it.
import tasks
import server/scenarios {
  CommandResult, Peers, main_host, peer_address, run_command, set_peer, write_file,
}
import ../id { Id }
import ../main { Start, command, with_swarm }
import ../samples { FewCopies }
import ./swarm { Swarm, add_peer, holders_of, id_named, key_of, mine, others, ranked_for, warning }

with scenarios
with Peers = Swarm {}

type Health = running | restarts | down | hangs | gives_errors

fn Health.answers(self) -> Bool { self is :running | :restarts }

fn set_health(name: Str, health: Health) {
  match health {
    :running => {}
    :restarts => Peers.next_ids[name] = Id { words: [id_named(name).words[0], 0, 0, 7] }
    :down => set_peer(name, :down, optional: true)
    :hangs => set_peer(name, :stall, optional: true)
    :gives_errors => set_peer(name, :status(500), optional: true)
  }
}

// Whether, of these peers, just the `count` nearest to the file have it.
fn is_on_nearest(text: Str, count: Size, among: List<Text>) -> Bool {
  Set.of(holders_of(text).filter(name => among.has(name)))
    == Set.of(ranked_for(text, among).first_items(count))
}

// ## My own machine

// Of four peers, mine holds the folder's five files, two have room and one is dead.
fn leave_two_others_alive() {
  Peers.urls.swap_remove("186")
  set_peer("200", :down, optional: true)  // A run that's refused never gets to it.
  for name in ["b", "c", "d"] { write_file("held/{name}", name) }
  for text in ["abc", "", "b", "c", "d"] { Peers.stored[(mine, key_of(text))] = text.size }
}

fn mistyped_id() -> Text { "{id_named(mine)}".first_bytes(63) + "1" }

test "the leaver's own copy doesn't make up the number" {
  with_swarm(() => {
    Peers.stored[(mine, key_of("abc"))] = 3
    ended = run_command(command(:by_id, "--copies 5"))
    expect ended.exit_code == 1
    expect ended.stdout.contains("NOT SAFE  a: 4 of 5 copies")
    expect ended.stdout.ends_with("NOT SAFE to leave: 2 of 2 files could be lost.\n")
  })
}

test "--self needs no --id or --peer, and my machine isn't one of the copies" {
  id_option = each("", "--id {id_named(mine)}")
  with_swarm(() => {
    leave_two_others_alive()
    arguments = command(:by_self, id_option)
    ended = run_command(arguments)
    expect ended.exit_code == 1 and ended.stdout.count("2 of 3 copies") == 5 and ended.stderr == ""

    fewer = run_command("{arguments} --copies 2")
    expect fewer.exit_code == 0 and fewer.stderr == ""
  })
}

test "an --id that --self contradicts is refused" {
  with_swarm(() => {
    leave_two_others_alive()
    ended = run_command(command(:by_self, "--id {mistyped_id()}"))
    expect ended.exit_code == 2 and ended.stdout == "" and Peers.uploads.is_empty()
    expect ended.stderr.contains(mistyped_id()) and ended.stderr.contains("{id_named(mine)}")
  })
}

test "without --self, a mistyped --id lets my machine count as a copy, and gets a warning" {
  with_swarm(() => {
    leave_two_others_alive()
    ended = run_command("held --peer {peer_address(mine)} --id {mistyped_id()}")
    expect ended.exit_code == 0
    expect ended.stdout.ends_with("Safe to leave: 5 files, each confirmed by 3 other peers.\n")
    expect ended.stderr == warning
  })
}

test "a --self that doesn't answer is refused before the folder is read, even with --id" {
  folder = each("held", "empty", "gone")
  has_id = each(false, true)
  with_swarm(() => {
    main_host().edit_disk(disk => disk.folders["empty"] = true)
    set_peer(mine, :down)
    url = "{peer_address(mine)}/"
    more = if has_id { "--id {id_named(mine)} --peer {peer_address("1")}" } else { "" }
    expect run_command("{folder} --self {url} --timeout 500ms {more}")
      == CommandResult { exit_code: 2, stderr: "hand-over: --self {url} didn't answer\n" }
    expect Peers.questions.is_empty() and Peers.uploads.is_empty()
  })
}

test "a second --self doesn't silently replace the first" {
  with_swarm(() => {
    arguments = command(:by_self, "--self")
    ended = run_command("{arguments} {peer_address("1")}")
    expect ended.exit_code == 2 and ended.stdout == "" and Peers.uploads.is_empty()

    set_health(mine, :restarts)
    expect run_command("{arguments} {peer_address(mine)}/").exit_code == 0
  })
}

test "with no files to hand over, there's no warning" {
  with_swarm([], () => {
    expect run_command(command(:by_id))
      == CommandResult { stdout: "Safe to leave: the folder holds no files.\n" }
  })
}

test "a peer that has answered as --id is followed to its new identifier and second address" {
  referred_as_new = each(false, true)
  with_swarm(() => {
    for name in ["186", "200"] { Peers.urls.swap_remove(name) }
    set_health(mine, :restarts)
    new_id = Peers.next_ids[mine]
    Peers.restarted["{mine}b"] = new_id
    Peers.leaving.push("{mine}b")
    Peers.urls.swap_remove(mine)
    referred_id = if referred_as_new { new_id } else { id_named(mine) }
    Peers.first_entries = ["\{\"id\":\"{referred_id}\",\"url\":\"{peer_address("{mine}b")}\"}"]

    ended = run_command("held --id {id_named(mine)} --peer {peer_address(mine)}")
    expect ended.exit_code == 1 and ended.stdout.count("2 of 3 copies") == 2 and ended.stderr == ""
    expect Set.of(Peers.uploads) == Set.of(["1", "129"])
  })
}

test "a private --self needs no --allow" {
  with_swarm(() => {
    Peers.urls[mine] = peer_address(mine).replace("127.0.0.1", "localhost")
    expect run_command("held --self {Peers.urls[mine]}").exit_code == 0
  })
}

type Digit = Int where 0 <= it < 64
type Typed = right | wrong_at(Digit)

fn Typed.text(self) -> Text {
  id = "{id_named(mine)}"
  :wrong_at(at) = self else return id
  "{id[..at]}f{id[at + 1..]}"
}

test "however I name my machine, I'm refused, or warned, or it's left out" (
  has_self: Bool,
  typed: Typed?,
  has_peer: Bool,
  health: Health,
  copies: FewCopies,
) {
  with_swarm(() => {
    Peers.stored[(mine, key_of("abc"))] = 3
    set_health(mine, health)
    var arguments = "held --copies {copies} --timeout 100ms"
    if has_self { arguments += " --self {peer_address(mine)}" }
    if typed is some(id) { arguments += " --id {id.text()}" }
    if has_peer { arguments += " --peer {peer_address("1")}" }

    // A wrong --id by itself is the one case in which my machine can't be told from the others.
    is_mistyped = typed is some(:wrong_at(_))
    if is_mistyped and not has_self { Peers.leaving = [] }
    ended = run_command(arguments)

    is_refused = if has_self {
      is_mistyped or not health.answers()
    } else {
      typed is none or not has_peer
    }

    if is_refused {
      expect ended.exit_code == 2 and ended.stdout == "" and Peers.uploads.is_empty()
      return
    }

    expect ended.stderr == if is_mistyped or not health.answers() { warning } else { "" }
    if is_mistyped and health.answers() { return }

    expect ended.exit_code == if copies <= 4 { 0 } else { 1 }
    expect ended.stdout.contains("\n4 other peers answered")
    for text in ["abc", ""] { expect is_on_nearest(text, copies, others()) }
  })
}

// ## Machines that leave together

test "two machines that leave together don't count on each other" {
  set_time_limit(120s)
  with_swarm(() => {
    for name in ["30", "60", "90", "150", "240"] { add_peer(name) }
    pair: List<Text> = [mine, "60"]
    Peers.leaving = pair
    staying = others().filter(name => not pair.has(name))
    texts = List.filled_by(100, number => "file {number}")
    for number, text in texts {
      write_file("both/{number}", text)
      for name in pair { Peers.stored[(name, key_of(text))] = text.size }
    }

    for (own, other) in [(mine, "60"), ("60", mine)] {
      ended = run_command("both --self {peer_address(own)} --also-leaving {peer_address(other)}")
      expect ended.exit_code == 0 and ended.stdout.contains("\n8 other peers answered.\n")
      expect Peers.uploads.size == 300  // They're all from the first run.
      for text in texts { expect is_on_nearest(text, 3, staying) }
    }
  })
}

test "two machines can be retired at the same time" {
  with_swarm(() => {
    Peers.leaving.push("186")
    endings = simulate(only: [], () => tasks.map([(mine, "186"), ("186", mine)], ((own, other)) => {
      run_command("held --self {peer_address(own)} --also-leaving {peer_address(other)} --copies 2")
    }))

    expect endings.all(ended => ended.exit_code == 0)
    expect holders_of("abc") == ["129", "200"] and holders_of("") == ["129", "200"]
  })
}

test "another leaver is left out under a new identifier, and at another address" {
  with_swarm(() => {
    add_peer("186b")
    set_health("186", :restarts)
    Peers.leaving += ["186", "186b"]
    ended = run_command(command(:by_self, "--also-leaving {peer_address("186")} --copies 4"))
    expect ended.exit_code == 1 and ended.stdout.count("3 of 4 copies") == 2
    expect ended.stdout.contains("\n3 other peers answered.\n")
  })
}

test "the identifier that a leaver restarts under is left out at its other address too" {
  with_swarm(() => {
    add_peer("186b")
    set_health("186", :restarts)
    Peers.restarted["186b"] = Peers.next_ids["186"]
    Peers.leaving += ["186", "186b"]
    expect run_command(command(:by_id, "--copies 2 --also-leaving {peer_address("186")}")).exit_code
      == 0
    expect holders_of("abc") == ["129", "200"]
  })
}

test "another leaver that doesn't answer is refused before the folder is read" {
  folder = each("held", "gone")
  with_swarm(() => {
    arguments = command(:by_id, "--also-leaving http://127.0.0.1:1 --timeout 500ms", folder)
    expect run_command(arguments) == CommandResult {
      exit_code: 2,
      stderr: "hand-over: --also-leaving http://127.0.0.1:1 didn't answer\n",
    }

    expect Peers.uploads.is_empty()
  })
}

test "another leaver gives referrals, and needs no --allow" {
  with_swarm(() => {
    Peers.urls["186"] = peer_address("186").replace("127.0.0.1", "localhost")
    set_peer("1", :down)
    expect run_command(command(:by_id, "--copies 2 --also-leaving {Peers.urls["186"]}")).exit_code
      == 0
    expect holders_of("abc") == ["129", "200"]
  })
}

test "a leaver's answer only spares the warning if it's as --id" {
  (name, stderr) = each((mine, ""), ("186", warning))
  with_swarm(() => {
    set_health(mine, if name == mine { :restarts } else { :down })
    expect run_command(command(:by_id, "--copies 2 --also-leaving {peer_address(name)}")).stderr
      == stderr
  })
}

// At a second address, a machine that restarts may keep its first identifier or give its new one.
type SecondAddress = keeps_id | changes_id

data Goer { health: Health, second_address: SecondAddress?, is_named_twice: Bool, has_copy: Bool }

// Returns the options that name it.
fn Goer.set_up(self, name: Str) -> Text {
  set_health(name, @health)
  if @second_address is not none { add_peer("{name}b") }
  if @second_address is some(:changes_id) and Peers.next_ids.get(name) is some(id) {
    Peers.restarted["{name}b"] = id
  }

  for at in ["{name}", "{name}b"] {
    Peers.leaving.push(at)
    if @has_copy { Peers.stored[(at, key_of("abc"))] = 3 }
  }

  " --also-leaving {peer_address(name)}".repeat(if @is_named_twice { 2 } else { 1 })
}

test "whichever machines I name, I'm refused, or the files go to the nearest of those that stay" (
  goers: [Goer?; 3],
  has_self: Bool,
  names_own_too: Bool,
  copies: FewCopies,
) {
  set_time_limit(120s)
  with_swarm(() => {
    start: Start = if has_self { :by_self } else { :by_id }
    var arguments = command(start, "--copies {copies} --timeout 100ms")
    if names_own_too { arguments += " --also-leaving {peer_address(mine)}" }

    var staying: List<Text> = ["1"]
    for i, name in ["129", "186", "200"] {
      if goers[i] is some(goer) { arguments += goer.set_up(name) } else { staying.push(name) }
    }

    ended = run_command(arguments)
    if goers.any(goer => goer is some(named) and not named.health.answers()) {
      expect ended.exit_code == 2 and ended.stdout == "" and Peers.uploads.is_empty()
      expect ended.stderr.contains("--also-leaving") and ended.stderr.contains("didn't answer")
      return
    }

    expect ended.exit_code == if copies <= staying.size { 0 } else { 1 }
    expect ended.stdout.count(": {min(copies, staying.size)} of {copies} cop") == 2
    expect ended.stdout.contains("\n{staying.size.with_noun("other peer")} answered.\n")
    expect ended.stderr == ""
    for text in ["abc", ""] { expect is_on_nearest(text, copies, staying) }
  })
}
