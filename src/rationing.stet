// Keeps the calls that are open at one time within the limit on open files. A connection that we
// can't open looks just like one that the peer refused, so the shortage has to be prevented.
import semaphore
import unix { Process }
import ./contact { Address }
import ./id { Id }
import ./network { Network, Parcel }

// A call needs a connection, and an upload a file too. As many again are left for name lookups and
// idle connections.
const open_files_per_call = 4

// The runtime keeps some open, and two more for each core. Each core also hashes a file.
const open_files_at_rest = 16
const open_files_per_core = 3

// This goes for a system that won't tell us its limit.
const usual_open_files = 1024

pub shared port Calls = semaphore.Semaphore

// Returns none if there's no room for even one.
pub fn calls_that_fit() -> Size? {
  limit = if Process.resource_limit(:files) is :ok(soft, _) { soft } else { usual_open_files }
  spare = limit - open_files_at_rest - open_files_per_core * Process.cpu_count()
  calls = spare / open_files_per_call
  if calls < 1 { none } else { min(calls, Size.largest()) }
}

// Makes each call of the enclosing network wait for a permit, before its time limit starts.
pub data Rationed {}

pub Rationed is Network {
  fn nearest(self, address: Address, key: Id, count: Size) -> Network.nearest {
    semaphore.with_permit(Calls, () => Network.nearest(address, key, count)) catch _ { :canceled }
  }

  fn holds(self, address: Address, key: Id) -> Network.holds {
    semaphore.with_permit(Calls, () => Network.holds(address, key)) catch _ { :canceled }
  }

  fn store(self, address: Address, parcel: Parcel) -> Network.store {
    semaphore.with_permit(Calls, () => Network.store(address, parcel)) catch _ { :canceled }
  }
}
