import sim
import tasks
import ./fake_network { FakeNetwork, Slow, seconds_for }
import ./samples { address_of, id_of }

with Network = FakeNetwork {}

test "questions of both kinds share the permits, and each is answered in its turn" {
  sim.set_max_delay(0ms)
  Network.add(1, [])
  permits = each(1, 3, 12)

  with Network = Slow {}, Calls = semaphore.Semaphore.new(permits) {
    with Network = Rationed {} {
      expect seconds_for(() => tasks.each_index(12, i => {
        if i % 2 == 0 {
          expect Network.nearest(address_of(1), id_of(0), 1) is :ok(some(_))
        } else {
          expect Network.holds(address_of(1), id_of(0)) is :ok(some(_))
        }
      })) == 12 / permits
    }
  }
}
