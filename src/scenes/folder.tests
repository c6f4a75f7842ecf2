// What's in my folder, and what happens to it during a run.
import server/scenarios { Peers, main_host, run_command, set_peer, start_command, wait, write_file }
import ../main { by_initial, command, with_swarm }
import ../samples { Meddling }
import ./swarm { Swarm, holders_of }

with scenarios
with Peers = Swarm {}

test "hidden files are handed over" {
  name = each(".profile", ".config/keys")
  with_swarm(() => {
    write_file("held/{name}", "hidden")
    expect run_command(command(:by_id, "--copies 2")).stdout.contains("Safe to leave: 3 files")
    expect holders_of("hidden").size == 2
  })
}

// Runs the command, and changes these files once they have been hashed. Returns the report.
fn report_after_changing(changed: [Text]) -> Text {
  set_peer("1", :slow(2s))
  process = start_command(command(:by_id, "--copies 2"))
  wait(1s)
  for name in changed { write_file("held/{name}", "something else") }
  expect process.wait_for_exit(1m) == 1
  process.stdout()
}

test "a file is handed over though another with the same bytes has changed" {
  with_swarm(() => {
    write_file("held/b", "abc")
    expect report_after_changing(["b"]).contains("safe      a: 2 of 2 copies")
  })
}

test "bytes go to their nearest peers as long as any file still has them" {
  twins: List<Text> = ["a", "b", "c"]
  choice = each(1..8)
  var changed = List<Text>()
  for i, name in twins {
    if ((choice >> i) & 1) == 1 { changed.push(name) }
  }

  with_swarm(() => {
    for name in twins { write_file("held/{name}", "abc") }
    _ = report_after_changing(changed)
    expected: List<Text> = if changed == twins { [] } else { ["129", "186"] }
    expect holders_of("abc") == expected
  })
}

test "a file that arrives or changes during the run makes leaving unsafe" {
  name = each("a", "late")
  with_swarm(() => {
    expect report_after_changing([name])
      .contains("NOT SAFE  {name}: appeared or changed during the run\n")
  })
}

test "a file that's rewritten with its size and time kept isn't safe, but one that's read is" {
  is_rewritten = each(true, false)
  with_swarm(by_initial(["a".repeat(100)]), peer_count: 3, () => {
    for name in ["1", "129", "186"] { set_peer(name, :slow(1s)) }
    process = start_command(command(:by_self))
    scenarios.wait_for(1m, () => Peers.uploads.size == 3)
    wait(2s)
    meddling: Meddling = if is_rewritten { :writes(:in_place, true, true) } else { :reads }
    main_host().run_function(() => meddling.apply("held/a") catch e { panic("{e}") })

    (code, line) = if is_rewritten {
      (1, "NOT SAFE  a: appeared or changed during the run\n")
    } else {
      (0, "safe      a: 3 of 3 copies")
    }

    expect process.wait_for_exit(1m) == code and process.stdout().starts_with(line)
  })
}

test "a folder that can't be read at the end gets no verdict" {
  with_swarm(() => {
    set_peer("1", :slow(2s))
    process = start_command(command(:by_id, "--copies 2"))
    wait(1s)
    main_host().edit_disk(disk => disk.denied = ["held"])
    expect process.wait_for_exit(1m) == 2 and process.stdout() == ""
  })
}
