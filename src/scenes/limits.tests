// Runs with --max-upload, --stop-after or --rate.
import server/scenarios {
  Peers, peer_address, run_command, set_peer, start_command, wait, write_file,
}
import ../fake_network { seconds_for }
import ../main { by_initial, command, with_swarm }
import ./swarm { Swarm, mine, on_peers, put_copies, ranked_for, totals }

with scenarios
with Peers = Swarm {}

// ## Which copies are found, and which are sent first

test "copies on farther peers make a file safe, and its line names the nearest" {
  places: List<Int> = each([4, 5, 6], [4, 5, 6, 7, 8])
  text = "a".repeat(100)
  with_swarm(by_initial([text]), peer_count: 8, () => {
    put_copies(text, places)
    ended = run_command(command(:by_self, "--max-upload 0"))
    expect ended.exit_code == 0 and Peers.uploads.is_empty()
    expect ended.stdout.starts_with("safe      a: 3 of 3 copies{on_peers(text, [4, 5, 6])}\n")
    expect ended.stdout.contains(totals("0", "0", 0))
  })
}

test "a leaver's copy isn't among those that are found" {
  text = "a".repeat(100)
  with_swarm(by_initial([text]), peer_count: 8, () => {
    put_copies(text, [4, 5, 6])
    ended = run_command(
      command(:by_self, "--max-upload 0 --also-leaving {peer_address(ranked_for(text)[3])}")
    )
    expect ended.exit_code == 1
    expect ended.stdout.contains(
      "2 of 3 copies{on_peers(text, [5, 6])}; held back by --max-upload\n"
    )
  })
}

test "a file that's safe on farther peers is sent to nearer ones as far as the limit allows" {
  (limit, uploaded, named) =
    each((100, 1, [1, 4, 5]), (299, 2, [1, 2, 4]), (300, 3, [1, 2, 3]), (9000, 3, [1, 2, 3]))
  text = "a".repeat(100)
  with_swarm(by_initial([text]), peer_count: 8, () => {
    put_copies(text, [4, 5, 6])
    ended = run_command(command(:by_self, "--max-upload {limit}"))
    expect ended.exit_code == 0 and Peers.uploads == ranked_for(text)[..uploaded]
    expect ended.stdout.starts_with(
      "safe      a: 3 of 3 copies{on_peers(text, named)}, {uploaded} sent\n"
    )
  })
}

test "the rarest files go first, and a second run sends what's still to send" {
  is_enough = each(true, false)
  (a, b, c, d) = ("a".repeat(100), "b".repeat(200), "c".repeat(50), "d".repeat(1000))
  with_swarm(by_initial([a, b, c, d]), peer_count: 5, () => {
    put_copies(c, [1, 2])
    first = run_command(command(:by_self, "--jobs 1 --max-upload 450"))
    expect first.exit_code == 1 and Peers.bodies == [a, b, a, c]
    expect first.stdout == """
      safe      c: 3 of 3 copies{on_peers(c, [1, 2, 3])}, 1 sent
      NOT SAFE  a: 2 of 3 copies{on_peers(a, [1, 2])}, 2 sent; held back by --max-upload
      NOT SAFE  b: 1 of 3 copies{on_peers(b, [1])}, 1 sent; held back by --max-upload
      NOT SAFE  d: 0 of 3 copies; held back by --max-upload
      5 other peers answered.
      Bytes sent: 450. Bytes still to send: 3,500. Files with no other copy: 1.
      NOT SAFE to leave: 3 of 4 files could be lost.

      """

    if is_enough {
      second = run_command(command(:by_self, "--max-upload 3500"))
      expect second.exit_code == 0 and second.stdout.contains(totals("3,500", "0", 0))
    } else {
      second = run_command(command(:by_self, "--jobs 1 --max-upload 3499"))
      expect second.exit_code == 1 and second.stdout.count("NOT SAFE  ") == 1
      expect second.stdout.contains("NOT SAFE  d: 2 of 3 copies")
      expect second.stdout.contains(totals("2,500", "1,000", 0))
    }
  })
}

// ## What's charged, and the totals

test "an upload that's turned down is charged" {
  text = "a".repeat(100)
  with_swarm(by_initial([text]), () => {
    Peers.upload_statuses[ranked_for(text)[0]] = 507
    ended = run_command(command(:by_self, "--max-upload 300"))
    expect ended.exit_code == 1 and Peers.uploads.size == 3
    expect ended.stdout.contains("a: 2 of 3 copies")
    expect ended.stdout.contains("2 sent, 1 full; held back by --max-upload\n")
    expect ended.stdout.contains(totals("300", "100", 0))
  })
}

test "each retry of an upload is charged" {
  text = "a".repeat(100)
  with_swarm(by_initial([text]), () => {
    Peers.upload_statuses[ranked_for(text)[0]] = 503
    ended = run_command(command(:by_self, "--max-upload 299"))
    expect Peers.uploads.size == 2 and ended.stdout.contains(totals("200", "300", 1))
    expect ended.stdout.starts_with("NOT SAFE  a: 0 of 3 copies; held back by --max-upload\n")
  })
}

test "identical files are one to send, but each has a line with no other copy" {
  (copies, to_send) = each((200, "1,200"), (Int.max_value(), "55,340,232,221,128,654,842"))
  limits = each("--max-upload 1MiB", "--rate 1MiB")
  with_swarm(
    [("a.txt", "hello\n"), ("empty", ""), ("sub/twin.txt", "hello\n")],
    peer_count: 0,
    () => {
      ended = run_command(command(:by_self, "{limits} --copies {copies}"))
      expect ended.exit_code == 1
        and ended.stdout.count(": 0 of {copies.with_commas()} copies\n") == 3
      expect ended.stdout.contains(totals("0", to_send, 3))
    },
  )
}

test "a file that has changed isn't in the totals" {
  with_swarm(by_initial(["abc", "de"]), peer_count: 3, () => {
    set_peer("1", :slow(2s))
    process = start_command(command(:by_self, "--max-upload 0"))
    wait(1s)
    write_file("held/a", "something else")
    expect process.wait_for_exit(1m) == 1 and process.stdout().contains(totals("0", "6", 1))
  })
}

test "an empty file fits in any --max-upload, and an empty folder has totals too" {
  with_swarm([], peer_count: 3, () => {
    expect "\n" + run_command(command(:by_self, "--max-upload 0")).stdout
      == totals("0", "0", 0) + "Safe to leave: the folder holds no files.\n"

    write_file("held/empty", "")
    expect run_command(command(:by_self, "--max-upload 0")).exit_code == 0
  })
}

// ## --stop-after and --rate

test "an upload under way is broken off at --stop-after, which isn't held against its peer" {
  // The second time, the budget is gone too, but the time was what stopped the upload.
  more = each("", "--max-upload 100")
  with_swarm(by_initial(["a".repeat(100)]), peer_count: 3, () => {
    for name in Peers.urls.keys() { Peers.upload_statuses[name] = 500 }
    Peers.upload_delay_ms = 3_600_000
    seconds = seconds_for(() => {
      ended = run_command(command(:by_self, "--stop-after 2s {more}"))
      expect ended.exit_code == 1 and ended.stdout.contains(totals("100", "300", 1))
      expect ended.stdout.starts_with(
        "NOT SAFE  a: 0 of 3 copies; held back by --stop-after\n3 other peers answered.\n"
      )
    })

    expect seconds == 2 and Peers.uploads.size == 1
  })
}

test "--stop-after counts from the start of the run, and copies are still found after it" {
  (more, limit) = each(("", "--stop-after"), ("--max-upload 2", "--max-upload"))
  with_swarm(by_initial(["abc", "de"]), () => {
    set_peer(mine, :slow(3s))
    put_copies("de", [2, 3, 4])
    ended = run_command(command(:by_self, "--stop-after 2s {more}"))
    expect ended.exit_code == 1 and Peers.uploads.is_empty()
    expect ended.stdout.starts_with(
      "safe      d: 3 of 3 copies{on_peers("de", [2, 3, 4])}\n"
        + "NOT SAFE  a: 0 of 3 copies; held back by {limit}\n"
    )
  })
}

test "--rate is for all of the uploads together" {
  texts = "abcdefgh".char_list().map(letter => "{letter}".repeat(65_536))
  with_swarm(by_initial(texts), peer_count: 3, () => {
    expect seconds_for(() => {
      expect run_command(command(:by_self, "--rate 256KiB")).exit_code == 0
    }) == 5
  })
}

test "waiting for --rate is no stall, and doesn't use up an upload's time" {
  with_swarm(by_initial(["a".repeat(1000)]), peer_count: 3, () => {
    seconds = seconds_for(() => {
      expect run_command(command(:by_self, "--copies 1 --rate 200 --timeout 100ms")).exit_code == 0
    })

    expect seconds == 4 and Peers.uploads.size == 1
  })
}

test "waiting for --rate is no stall, even if each byte waits for longer than a stall may last" {
  set_time_limit(120s)
  with_swarm([], peer_count: 1, () => {
    for number in 0..245 { write_file("held/{number}", number.zero_pad(3)) }
    options = "--copies 1 --jobs 245 --rate 1 --timeout 100ms"
    expect start_command(command(:by_self, options)).wait_for_exit(1h) == 0
    expect Peers.uploads.size == 245
  })
}

test "a file that the rate can't carry in the time that's left isn't started" {
  small = "a".repeat(1000)
  with_swarm(by_initial([small, "b".repeat(1 << 20)]), peer_count: 3, () => {
    ended = run_command(command(:by_self, "--rate 10KiB --stop-after 5s"))
    expect ended.exit_code == 1 and Peers.bodies == [small, small, small]
    expect ended.stdout.starts_with("safe      a: 3 of 3 copies")
    expect ended.stdout.contains("b: 0 of 3 copies; held back by --stop-after\n")
    expect ended.stdout.contains(totals("3,000", "3,145,728", 1))
  })
}

test "files that each have time enough don't share the rate until none arrives" {
  texts = "abcdefgh".char_list().map(letter => "{letter}".repeat(10_000))
  with_swarm(by_initial(texts), peer_count: 3, () => {
    ended = run_command(command(:by_self, "--rate 1kB --stop-after 55s --copies 1"))
    expect ended.stdout.contains(totals("50,000", "30,000", 3))
    expect ended.stdout.count("0 of 1 copy; held back by --stop-after\n") == 3
  })
}

test "a file that waited for the rate gets the time that another didn't need" {
  (a, b) = ("a".repeat(400), "b".repeat(401))
  with_swarm(by_initial([a, b]), peer_count: 3, () => {
    // The first goes out at once, since that much of the rate has been saved up.
    expect run_command(command(:by_self, "--rate 1kB --stop-after 700ms --copies 1")).exit_code == 0
  })
}
