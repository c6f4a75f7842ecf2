import sim
import tasks
import ./fake_network { FakeNetwork, Slow, seconds_for }
import ./samples { address_of, id_of, parcel_for }

with Network = FakeNetwork {}

// Makes each upload of the enclosing network take a second.
data SlowUploads {}

SlowUploads is Network {
  fn store(self, address: Address, parcel: Parcel) -> Network.store {
    _ = tasks.sleep(1s)
    Network.store(address, parcel)
  }

  forward nearest, holds
}

fn make_call(number: Int) {
  match number % 3 {
    0 => expect Network.nearest(address_of(1), id_of(0), 1) is :ok(some(_))
    1 => expect Network.holds(address_of(1), id_of(0)) is :ok(some(_))
    else => expect Network.store(address_of(1), parcel_for(id_of(0))) == :ok(:accepted)
  }
}

test "calls of every kind share the permits, and each is answered in its turn" {
  sim.set_max_delay(0ms)
  Network.add(1, [])
  permits = each(1, 3, 12)

  with Network = Slow {}, Calls = semaphore.Semaphore.new(permits) {
    with Network = SlowUploads {} {
      with Network = Rationed {} {
        expect seconds_for(() => tasks.each_index(12, i => make_call(i))) == 12 / permits
      }
    }
  }
}
