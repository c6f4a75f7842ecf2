// Each option has its effect. The limits, the leavers and the record have files of their own.
import server/scenarios { Peers, peer_address, run_command, set_peer, write_file }
import ../main { command, with_swarm }
import ./swarm { Question, Swarm, holders_of, id_named, key_of, mine }

with scenarios
with Peers = Swarm {}

fn questions_about(text: Str) -> List<Question> {
  Peers.questions.filter(question => question.key == key_of(text))
}

// The most of these questions that were open at one time.
fn most_at_once(questions: [Question]) -> Int {
  delay = Duration.from_ms(Peers.delay_ms)
  questions.map(latest => questions.count(other => other.at <= latest.at < other.at + delay)).max()
    else 0
}

test "--max-peers is the most that a lookup asks, and one that's cut short sends nothing" {
  limit = each(1, 2, 4, 5)
  with_swarm(() => {
    ended = run_command(command(:by_id, "--copies 2 --max-peers {limit}"))
    expect questions_about("abc").size == limit
    if limit == Peers.urls.size {
      expect ended.exit_code == 0
    } else {
      expect ended.exit_code == 1 and Peers.stored.is_empty()
      expect ended.stdout.contains("a: 0 of 2 copies; the search was stopped by --max-peers\n")
    }
  })
}

test "--parallel is how many peers a lookup asks at a time" {
  (option, count) = each(("--parallel 1", 1), ("--parallel 2", 2), ("", 3), ("--parallel 4", 4))
  with_swarm(() => {
    Peers.delay_ms = 1000
    expect run_command(command(:by_id, "--copies 2 {option}")).exit_code == 0
    expect most_at_once(questions_about("abc")) == count
  })
}

test "--jobs is how many files are worked on at a time" {
  (option, count) =
    each(("--jobs 1", 1), ("--jobs 2", 2), ("--jobs 1 --jobs 2", 2), ("", 8), ("--jobs 9", 9))
  with_swarm(() => {
    for number in 0..10 { write_file("held/{number}", "file {number}") }
    Peers.delay_ms = 1000
    expect run_command(command(:by_id, "--copies 2 --parallel 1 {option}")).exit_code == 0

    // The roll calls ask about the leaver's identifier.
    lookups = Peers.questions.filter(question => question.key != "{id_named(mine)}")
    expect most_at_once(lookups) == count
  })
}

test "--timeout is how long an answer is waited for" {
  (option, delay, is_in_time) = each(
    ("--timeout 2s", 1900ms, true),
    ("--timeout 2s", 2100ms, false),
    ("", 4900ms, true),
    ("", 5100ms, false),
    ("--timeout 1m", 59s, true),
  )
  with_swarm(() => {
    set_peer("186", :slow(delay))
    expect run_command(command(:by_id, "--copies 2 {option}")).exit_code == 0
    expect holders_of("abc").has("186") == is_in_time
  })
}

test "any one --peer that answers is enough" {
  dead = each("1", "200")
  with_swarm(() => {
    set_peer(dead, :down)
    expect run_command(command(:by_id, "--copies 2 --peer {peer_address("200")}")).exit_code == 0
  })
}

test "a private --peer needs no --allow" {
  option = each("", "--allow other.example")
  with_swarm(() => {
    Peers.urls["1"] = peer_address("1").replace("127.0.0.1", "localhost")
    expect run_command(
      command(:by_id, "--copies 2 {option}").replace("127.0.0.1", "localhost")
    ).exit_code == 0
  })
}

test "by default a file needs 3 copies, and a lookup asks 1,000 peers at most" {
  with_swarm(() => {
    help = run_command("--help").stdout.lines()
    expect help.any(line => line.contains("--copies") and line.contains("(3 by default)"))
    expect help.any(line => line.contains("--max-peers") and line.contains("(1000 by default)"))
  })
}
