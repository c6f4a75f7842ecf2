// Runs in which no peer answers at all.
import server/scenarios { CommandResult, Peers, run_command }
import ../main { command, with_swarm }
import ./swarm { Swarm, totals, warning }

with scenarios
with Peers = Swarm {}

test "no file has a copy, and the warning about --id follows the report" {
  with_swarm([("a", "abc")], peer_count: 0, () => {
    expect run_command(command(:nobody_running)) == CommandResult {
      exit_code: 1,
      stdout: """
        NOT SAFE  a: 0 of 3 copies
        0 other peers answered, and 1 address didn't. (Private addresses are only tried if --allow lists them.)
        NOT SAFE to leave: 1 of 1 file could be lost.

        """,
      stderr: warning,
    }
  })
}

test "a --self that doesn't answer is refused in a run with a limit" {
  with_swarm(() => {
    ended = run_command("held --self http://127.0.0.1:1 --timeout 500ms --max-upload 1GiB")
    expect ended.exit_code == 2 and ended.stdout == "" and ended.stderr.contains("answer")
  })
}

test "two addresses at which nobody is running are both counted as silent" {
  with_swarm([("a.txt", "hello\n")], peer_count: 0, () => {
    ended = run_command(command(:nobody_running, "--peer http://localhost:1"))
    expect ended.exit_code == 1 and ended.stdout == """
      NOT SAFE  a.txt: 0 of 3 copies
      0 other peers answered, and 2 addresses didn't. (Private addresses are only tried if --allow lists them.)
      NOT SAFE to leave: 1 of 1 file could be lost.

      """

    refused = run_command(command(:nobody_running, "--also-leaving http://localhost:1"))
    expect refused.exit_code == 2
      and refused.stdout == ""
      and refused.stderr.contains("--also-leaving")
  })
}

test "two spellings of one address are counted as one that's silent" {
  with_swarm([("a.txt", "hello\n")], peer_count: 0, () => {
    ended = run_command(command(:nobody_running, "--peer HTTP://127.0.0.1:1/"))
    expect ended.exit_code == 1 and ended.stdout == """
      NOT SAFE  a.txt: 0 of 3 copies
      0 other peers answered, and 1 address didn't. (Private addresses are only tried if --allow lists them.)
      NOT SAFE to leave: 1 of 1 file could be lost.

      """
  })
}

test "files are listed in the order of their names' bytes, with control characters replaced" {
  with_swarm([("b", "1\n"), ("a\tb", "2\n"), ("Z", "3\n"), ("é", "4\n")], peer_count: 0, () => {
    ended = run_command(command(:nobody_running, "--copies 1"))
    expect ended.exit_code == 1 and ended.stdout == """
      NOT SAFE  Z: 0 of 1 copy
      NOT SAFE  a\u{FFFD}b: 0 of 1 copy
      NOT SAFE  b: 0 of 1 copy
      NOT SAFE  é: 0 of 1 copy
      0 other peers answered, and 1 address didn't. (Private addresses are only tried if --allow lists them.)
      NOT SAFE to leave: 4 of 4 files could be lost.

      """
  })
}

test "a limit adds the totals, and holds nothing back" {
  limits =
    each("--max-upload 0", "--stop-after 1ms --rate 500kB --max-upload 20GB", "--stop-after 1h")
  with_swarm([("a.txt", "hello\n")], peer_count: 0, () => {
    ended = run_command(command(:nobody_running, limits))
    expect ended.exit_code == 1 and ended.stdout == """
      NOT SAFE  a.txt: 0 of 3 copies
      0 other peers answered, and 1 address didn't. (Private addresses are only tried if --allow lists them.)
      Bytes sent: 0. Bytes still to send: 18. Files with no other copy: 1.
      NOT SAFE to leave: 1 of 1 file could be lost.

      """
  })
}

test "the bytes still to send add up over the files and their copies" {
  with_swarm([("a.txt", "hello\n"), ("b.txt", "hi\n")], peer_count: 0, () => {
    ended = run_command(command(:nobody_running, "--copies 1000 --stop-after 1h"))
    expect ended.exit_code == 1 and ended.stdout == """
      NOT SAFE  a.txt: 0 of 1,000 copies
      NOT SAFE  b.txt: 0 of 1,000 copies
      0 other peers answered, and 1 address didn't. (Private addresses are only tried if --allow lists them.)
      Bytes sent: 0. Bytes still to send: 9,000. Files with no other copy: 2.
      NOT SAFE to leave: 2 of 2 files could be lost.

      """
  })
}

test "no file is called changed by one run after another" {
  with_swarm(
    [(".hidden", "one\n"), ("deep/er/b", "three\n"), ("twin", "one\n")],
    peer_count: 0,
    () => {
      for (options, copies, to_send) in [
        ("--copies 2 --max-upload 1kB", "2 copies", some("20")),
        ("--copies 1 --record where.tsv", "1 copy", none),
        ("--copies 1 --max-upload 0", "1 copy", some("10")),
      ] {
        ended = run_command(command(:nobody_running, options))
        expect ended.exit_code == 1
          and ended.stdout
            == [".hidden", "deep/er/b", "twin"]
                .map(name => "NOT SAFE  {name}: 0 of {copies}\n")
                .join("")
              + "0 other peers answered, and 1 address didn't. "
              + "(Private addresses are only tried if --allow lists them.)"
              + (to_send.map(bytes => totals("0", bytes, 3)) else "\n")
              + "NOT SAFE to leave: 3 of 3 files could be lost.\n"
      }

      refused = run_command(command(:nobody_running, "--record held/deep/where.tsv"))
      expect refused.exit_code == 2 and refused.stdout == "" and refused.stderr.contains("outside")
    },
  )
}
