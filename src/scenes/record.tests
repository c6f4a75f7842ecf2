// The file that --record saves.
import file_details
import io
import tasks
import unix
import server/scenarios {
  CommandResult, Peers, main_host, read_file, run_command, set_peer, start_command, wait,
  write_file,
}
import ../main { by_initial, command, with_swarm }
import ./swarm { Swarm, holders_of, key_of, put_copies, ranked_for, warning }

with scenarios
with Peers = Swarm {}

const old_record = "an older and longer record\n".repeat(12)

const hello_line = "5891b5b522d5df086d0ff0b110fbd9d21bb4fc7163af34d08286a2e846f6be03\t6\t-\t"

fn make_link(at: Path, target: Path) {
  main_host().run_function(() => file_details.make_symlink(target, at) catch e { panic("{e}") })
}

// A file's line in the record, which names the peers at these places in its ranking.
fn recorded_line(text: Str, places: [Int]) -> Text {
  ranked = ranked_for(text)
  urls = places.map(place => Peers.urls[ranked[place - 1]]).join(" ")
  "{key_of(text)}\t{text.size}\t{urls}\t{text.first_bytes(1)}\n"
}

// ## What it says

test "the record replaces an older one, but not in a run that's refused" {
  with_swarm(
    [("a.txt", "hello\n"), ("empty", ""), ("sub/twin.txt", "hello\n")],
    peer_count: 0,
    () => {
      write_file("out/where.tsv", old_record)
      expect run_command(command(:nobody_running, "--record out/where.tsv")) == CommandResult {
        exit_code: 1,
        stdout: """
          NOT SAFE  a.txt: 0 of 3 copies
          NOT SAFE  empty: 0 of 3 copies
          NOT SAFE  sub/twin.txt: 0 of 3 copies
          0 other peers answered, and 1 address didn't. (Private addresses are only tried if --allow lists them.)
          NOT SAFE to leave: 3 of 3 files could be lost.

          """,
        stderr: warning,
      }

      saved = "{hello_line}a.txt\n"
        + "e3b0c44298fc1c149afbf4c8996fb92427ae41e4649b934ca495991b7852b855\t0\t-\tempty\n"
        + "{hello_line}sub/twin.txt\n"
      expect read_file("out/where.tsv") == saved

      refused = run_command("held --self http://127.0.0.1:1 --timeout 500ms --record out/where.tsv")
      expect refused.exit_code == 2 and refused.stdout == "" and refused.stderr.contains("answer")
      expect read_file("out/where.tsv") == saved

      // Nothing else was left beside it.
      expect run_command(
        command(:nobody_running, "--copies 1 --max-upload 0", folder: "out")
      ).stdout == """
        NOT SAFE  where.tsv: 0 of 1 copy
        0 other peers answered, and 1 address didn't. (Private addresses are only tried if --allow lists them.)
        Bytes sent: 0. Bytes still to send: 232. Files with no other copy: 1.
        NOT SAFE to leave: 1 of 1 file could be lost.

        """
    },
  )
}

test "the record can be a new file, and the run ends just as without it" {
  name = each("first.tsv", "held.tsv", "held/../first.tsv")
  with_swarm([("a.txt", "hello\n")], peer_count: 0, () => {
    without = run_command(command(:nobody_running, "--max-upload 0"))
    expect run_command(command(:nobody_running, "--max-upload 0 --record {name}")) == without
    expect read_file(name.trim_prefix("held/../")) == "{hello_line}a.txt\n"
  })
}

test "a folder with no files gives an empty record" {
  with_swarm([], peer_count: 0, () => {
    write_file("where.tsv", old_record)
    expect run_command(command(:by_self, "--record where.tsv")).exit_code == 0
      and read_file("where.tsv") == ""
  })
}

test "the record has a file's nearest peers, and then only the name of a link" {
  text = "z".repeat(1500)
  with_swarm(by_initial([text]), peer_count: 5, () => {
    make_link("held/b", "nowhere")
    expect run_command(command(:by_self, "--record where.tsv")).exit_code == 1
    expect read_file("where.tsv") == recorded_line(text, [1, 2, 3]) + "-\t-\t-\tb\n"
  })
}

test "with a limit, the record has only the copies that the report names" {
  text = "a".repeat(100)
  with_swarm(by_initial([text]), peer_count: 8, () => {
    put_copies(text, [4, 5, 6])
    expect run_command(command(:by_self, "--max-upload 100 --record where.tsv")).exit_code == 0
    expect read_file("where.tsv") == recorded_line(text, [1, 4, 5])
  })
}

// ## Where it may go

test "a --record that's a folder, or has no folder, is refused before anyone is called" {
  (name, complaint) = each(
    ("out", "it's a folder"),
    ("out/", "it's a folder"),
    (".", "it's a folder"),
    ("to_out", "it's a folder"),
    ("missing/where.tsv", "no such file or folder"),
    ("missing/../where.tsv", "no such file or folder"),
    ("to_missing", "access is denied"),  // The runtime won't follow such a link.
    ("missing/", "no such file or folder"),
    ("missing/.", "no such file or folder"),
    ("out/note/", "no such file or folder"),
    ("out/note/where.tsv", "it isn't a folder"),
  )
  with_swarm(by_initial(["abc"]), peer_count: 3, () => {
    write_file("out/note", "x\n")
    make_link("to_out", "out")
    make_link("to_missing", "missing/where.tsv")
    ended = run_command(command(:by_self, "--record {name}"))
    expect ended.exit_code == 2 and ended.stdout == ""
    expect ended.stderr.contains("--record") and ended.stderr.contains(complaint)
    expect Peers.questions.is_empty() and Peers.uploads.is_empty()
    expect read_file("out/note") == "x\n"
  })
}

test "the record can't go among my own files, however it's spelled" {
  folder = each("held", "held/", "alias")
  name = each("held/a", "held/new", "./held/../held/a", "alias/a", "to_a", "to_new")
  with_swarm(by_initial(["abc"]), peer_count: 3, () => {
    make_link("alias", "held")
    make_link("to_a", "held/a")
    make_link("to_new", "held/new")
    ended = run_command(command(:by_self, "--record {name}", folder))
    expect ended.exit_code == 2 and ended.stdout == "" and Peers.questions.is_empty()
    expect ended.stderr.contains("--record must be outside the folder")
    expect read_file("held/a") == "abc" and read_file("held/new") is none
  })
}

test "the record doesn't follow a link to one of my files that's made during the run" {
  with_swarm(by_initial(["abc"]), peer_count: 3, () => {
    set_peer("1", :slow(2s))
    process = start_command(command(:by_self, "--record where.tsv"))
    wait(1s)
    make_link("where.tsv", "held/a")
    expect process.wait_for_exit(1m) == 3 and process.stderr().contains("--record")
    expect read_file("held/a") == "abc"
  })
}

test "the record follows a link that leads outside my folder" {
  with_swarm(by_initial(["abc"]), peer_count: 3, () => {
    write_file("out/note", "x")
    make_link("latest", "out/where.tsv")
    expect run_command(command(:by_self, "--record latest")).exit_code == 0
    expect read_file("out/where.tsv") == recorded_line("abc", [1, 2, 3])
  })
}

// ## When things go wrong

test "a record that can't be saved exits with 3, after the report and before the warning" {
  with_swarm(by_initial(["abc"]), peer_count: 0, () => {
    write_file("where.tsv", old_record)
    main_host().edit_disk(disk => disk.free_bytes = 10)
    ended = run_command(command(:nobody_running, "--record where.tsv"))
    expect ended.exit_code == 3 and ended.stdout == run_command(command(:nobody_running)).stdout
    expect ended.stderr.lines()[0].contains("--record") and ended.stderr.ends_with(warning)
    expect read_file("where.tsv") == old_record
  })
}

test "a record that I have no right to write doesn't stop the hand-over" {
  path: Path = each("out", "out/where.tsv")
  with_swarm(by_initial(["abc"]), peer_count: 3, () => {
    write_file("out/where.tsv", old_record)
    main_host().run_function(() => file_details.chmod(path, 0o555) catch e { panic("{e}") })
    ended = run_command(command(:by_self, "--record out/where.tsv"))
    expect ended.exit_code == 3 and ended.stderr.contains("--record")
    expect holders_of("abc").size == 3 and read_file("out/where.tsv") == old_record
  })
}

test "a record whose folder is removed during the first upload is lost, but not the report" {
  with_swarm(by_initial(["abc"]), peer_count: 3, () => {
    write_file("out/where.tsv", old_record)
    for name in ["1", "129", "186"] { set_peer(name, :slow(1s)) }
    process = start_command(command(:by_self, "--record out/where.tsv"))
    scenarios.wait_for(1m, () => not Peers.uploads.is_empty())
    main_host().run_function(() => io.remove_tree("out") catch e { panic("{e}") })

    expect process.wait_for_exit(1m) == 3 and process.stderr().contains("--record")
    expect process.stdout().ends_with("Safe to leave: 1 file, each confirmed by 3 other peers.\n")
    expect read_file("out/where.tsv") is none
  })
}

test "the record is saved even if the report can't be written" {
  with_swarm(by_initial(["abc"]), peer_count: 3, () => {
    process = start_command(command(:by_self, "--record where.tsv"))
    process.close_output()
    expect process.wait_for_exit(1m) == 3 and process.stderr().contains("the report was lost")
    expect read_file("where.tsv") == recorded_line("abc", [1, 2, 3])
  })
}

test "whatever fails, the record is the old one, or else the whole new one" {
  with_swarm([("a.txt", "hello\n")], peer_count: 0, () => {
    write_file("where.tsv", old_record)
    ended = simulate(() => run_command(command(:nobody_running, "--record where.tsv")))
    saved = read_file("where.tsv") else panic("the record is gone")

    // A file that the disk failed to read has a line with no count.
    is_new = saved == "{hello_line}a.txt\n" or saved == "-\t-\t-\ta.txt\n"
    expect is_new or saved == old_record
    if ended.exit_code == 1 { expect is_new }
    if ended.stdout == "" and not ended.stderr.contains("the report was lost") {
      expect saved == old_record
    }

    expect read_file("held/a.txt") == "hello\n"
  })
}

test "a run that's stopped before its report leaves the record as it was" {
  signal = each(unix.SignalKind.int, :term, :kill)
  has_old = each(false, true)
  with_swarm(by_initial(["abc"]), peer_count: 3, () => {
    if has_old { write_file("where.tsv", old_record) }
    set_peer("1", :slow(2s))
    process = start_command(command(:by_self, "--record where.tsv"))
    scenarios.wait_for(1m, () => not Peers.uploads.is_empty())
    process.signal(signal)
    expect process.wait_for_exit(1m) is not none and process.stdout() == ""
    expect read_file("where.tsv") == if has_old { old_record } else { none }
  })
}

test "two runs that save one record at once leave the whole of one" {
  with_swarm([], peer_count: 0, () => {
    folders: List<Text> = ["one", "other"]
    for folder in folders { write_file("{folder}/in_{folder}", "hello\n") }
    endings = simulate(
      only: [],
      () => tasks.map(
        folders,
        folder => run_command(command(:nobody_running, "--record where.tsv", folder)),
      ),
    )
    expect endings.all(ended => ended.exit_code == 1)
    expect folders.any(folder => read_file("where.tsv") == "{hello_line}in_{folder}\n")
  })
}
