// These tests run the real main, as do those in scenes/, which has a file for each subject.
import server/scenarios {
  CommandResult, Peers, main_host, peer_address, read_file, run_command, start_command,
}
import ./scenes/swarm { Swarm, add_peer, holders_of, id_named, mine, other_names }

with scenarios
with Peers = Swarm {}

// The key of "abc" begins with 186, and that of the empty file with 227.
pub const usual_files: List<(Text, Text)> = [("a", "abc"), ("sub/empty", "")]

// Names each file by the first letter of its text.
pub fn by_initial(texts: [Text]) -> List<(Text, Text)> {
  texts.map(text => (text.first_bytes(1), text))
}

// Tells `story` of my peer, `peer_count` others and the folder "held", which has these files.
pub fn with_swarm(files: [(Text, Text)] = usual_files, peer_count: Size = 4, story: fn()) {
  for name in other_names.first_items(peer_count) + [mine] { add_peer(name) }
  paths = files.map(((name, _)) => "held/{name}")
  held = List.filled_by(files.size, i => (paths[i][..], files[i].1.bytes))
  scenarios.run(main, autostart: false, files: held, () => {
    main_host().edit_disk(disk => disk.folders["held"] = true)
    story()
  })
}

// How a run is told who I am, and where to start.
pub type Start = by_self | by_id | nobody_running

// The arguments of a run, for `run_command` or `start_command`.
pub fn command(start: Start, options: Str = "", folder: Str = "held") -> Text {
  naming = match start {
    :by_self => "--self {peer_address(mine)}"
    :by_id => "--id {id_named(mine)} --peer {peer_address("1")}"
    :nobody_running => "--id {id_named(mine)} --peer http://127.0.0.1:1 --timeout 500ms"
  }

  "{folder} {naming} {options}"
}

test "files go to their nearest peers, and a second run sends nothing" {
  with_swarm(() => {
    report_lines = """
      safe      a: 2 of 2 copies on ba000000 81000000, 2 sent
      safe      sub/empty: 2 of 2 copies on c8000000 ba000000, 2 sent
      4 other peers answered.
      Safe to leave: 2 files, each confirmed by 2 other peers.

      """
    expect run_command(command(:by_id, "--copies 2")) == CommandResult { stdout: report_lines }
    expect holders_of("abc") == ["129", "186"] and holders_of("") == ["186", "200"]
    expect run_command(command(:by_id, "--copies 2"))
      == CommandResult { stdout: report_lines.replace(", 2 sent", "") }
    expect read_file("held/a") == "abc"
  })
}

test "a wrong command line or a missing folder exits with 2" {
  with_swarm(() => {
    (arguments, complaint) = each(
      (command(:by_id, "--copies 0"), "--copies"),
      (command(:by_id, "--timeout 0s"), "--timeout"),
      (command(:by_id, "--max-upload lots"), "--max-upload"),
      (command(:by_id, "--max-upload -1"), "--max-upload"),
      (command(:by_id, "--max-upload 8589934592GiB"), "--max-upload"),
      (command(:by_id, "--stop-after 0s"), "--stop-after"),
      (command(:by_id, "--stop-after -1s"), "--stop-after"),
      (command(:by_id, "--stop-after soon"), "--stop-after"),
      (command(:by_id, "--rate 0"), "--rate"),
      (command(:by_id, "--rate 0kB"), "--rate"),
      (command(:by_id, "--rate 1.5MB"), "--rate"),
      (command(:by_id, "--id 12"), "64 hexadecimal digits"),
      (command(:by_id, "--id {"a".repeat(63)}"), "64 hexadecimal digits"),
      (command(:by_id, "--peer ftp://a.example"), "--peer must be like"),
      ("held --self http://127.0.0.1:1/files", "--self must be like"),
      (command(:by_id, "--also-leaving http://127.0.0.1:1/files"), "--also-leaving must be like"),
      ("held --also-leaving {peer_address("186")} --peer {peer_address("1")}", "--id"),
      ("held --also-leaving {peer_address("186")} --id {id_named(mine)}", "--peer"),
      (command(:by_id, "--allow a/b"), "--allow must be like"),
      ("held --id {id_named(mine)}", "--peer"),
      ("held --peer {peer_address("1")}", "--id"),
      (command(:by_id, folder: "gone"), `"gone": no such file or folder`),
    )
    ended = run_command(arguments)
    expect ended.exit_code == 2 and ended.stdout == "" and ended.stderr.contains(complaint)
  })
}

test "a report that can't be written exits with 3" {
  with_swarm(() => {
    process = start_command(command(:by_id))
    process.close_output()
    expect process.wait_for_exit(1m) == 3
  })
}
