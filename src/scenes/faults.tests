// Runs with lost calls, crashes, disk errors and flaky peers.
import tasks
import server/scenarios { Peers, peer_address, run_command, set_peer }
import ../main { command, with_swarm }
import ./swarm { Swarm, holders_of, key_of }

with scenarios
with Peers = Swarm {}

test "whatever fails, leaving is only called safe if the copies exist" {
  with_swarm(() => {
    if simulate(() => run_command(command(:by_id, "--copies 2"))).exit_code == 0 {
      expect holders_of("abc").size >= 2 and holders_of("").size >= 2
    }

    expect run_command(command(:by_id, "--copies 2")).exit_code == 0
    expect holders_of("abc").has("129") and holders_of("abc").has("186")
  })
}

test "whatever fails, a peer that turns its uploads down is never taken for a copy" {
  status = each(507, 403, 503)
  with_swarm([("a", "abc")], peer_count: 2, () => {
    Peers.upload_statuses["129"] = status
    expect simulate(() => run_command(command(:by_id, "--copies 2"))).exit_code != 0
  })
}

test "whatever fails, named leavers get no file, and don't make up the copies" {
  with_swarm(() => {
    Peers.leaving.push("186")
    Peers.stored[("186", key_of("abc"))] = 3
    arguments = command(:by_self, "--also-leaving {peer_address("186")}")
    if simulate(() => run_command(arguments)).exit_code == 0 {
      expect holders_of("abc") == ["1", "129", "186", "200"]
      expect holders_of("") == ["1", "129", "200"]
    }
  })
}

test "whatever fails, the limits are kept, and leaving is only called safe if the copies exist" {
  (limits, most) = each(("--max-upload 5", 5), ("--max-upload 9 --rate 2 --stop-after 4s", 9))
  with_swarm(() => {
    if simulate(() => run_command(command(:by_id, "--copies 2 {limits}"))).exit_code == 0 {
      expect holders_of("abc").size >= 2 and holders_of("").size >= 2
    }

    expect Peers.bodies.sum(body => body.size) <= most
  })
}

test "two runs at once, on flaky peers, only call leaving safe if the copies exist" {
  with_swarm(() => {
    for name in Peers.urls.keys() { set_peer(name, :flaky(30), optional: true) }
    endings =
      simulate(only: [], () => tasks.map_index(2, _ => run_command(command(:by_id, "--copies 2"))))
    expect endings.all(ended => ended.exit_code is 0 | 1)
    if endings.any(ended => ended.exit_code == 0) {
      expect holders_of("abc").size >= 2 and holders_of("").size >= 2
    }
  })
}
