// The lines of progress on standard error.
import server/scenarios { Peers, run_command, set_peer, start_command }
import ../fake_network { seconds_for }
import ../main { by_initial, command, with_swarm }
import ./swarm { Swarm, mine }

with scenarios
with Peers = Swarm {}

test "a long run tells of its progress on standard error" {
  with_swarm(() => {
    set_peer("186", :slow(4s))
    expect run_command(command(:by_id, "--copies 2 --jobs 1")).stderr
      == "hand-over: 0 of 2 files done\nhand-over: 1 of 2 files done\n"
        + "hand-over: making the last checks\n".repeat(2)
  })
}

test "whatever is slow, there's a line of progress for every ten seconds" {
  slow_peer = each("1", "186", mine)
  with_swarm(() => {
    set_peer(slow_peer, :slow(20_300ms))
    process = start_command(command(:by_id, "--copies 2 --timeout 1m"))
    seconds = seconds_for(() => { expect process.wait_for_exit(1h) == 0 })
    expect process.stderr().lines().size == seconds / 10
  })
}

test "progress tells of the wait for --self" {
  with_swarm(() => {
    set_peer(mine, :stall)
    expect run_command(command(:by_self, "--timeout 6s")).stderr
      .starts_with("hand-over: calling the first peers\n")
  })
}

test "with a limit, progress says which step the run is at" {
  with_swarm(by_initial(["abc"]), peer_count: 2, () => {
    for name in ["1", "129"] { set_peer(name, :slow(11s)) }
    told = run_command(command(:by_self, "--max-upload 1kB --copies 2 --timeout 1m")).stderr
    for step in ["looking for copies", "sending copy 1", "sending copy 2"] {
      expect told.contains("hand-over: 0 of 1 files done, {step}\n")
    }
  })
}
