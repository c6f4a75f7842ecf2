// Hands over all of the files, several at a time.
import tasks
import ./contact { Address }
import ./directory { Directory, Known }
import ./id { Id }
import ./network { Parcel }
import ./placement { Placement }
import ./policy { Policy }
import ./questions

// Peers that keep leaving mustn't keep the command running for good.
const max_rounds = 3

const progress_interval = 10s

shared port Progress = Counter { add, total }

type Counter { count: Int = 0 }

fn Counter.add(edit self) { @count += 1 }

fn Counter.total(self) -> Int { @count }

pub data Outcome {
  placements: Map<Id, Placement>,  // by the file's key
  living_peers: Int,
  silent_addresses: Int,
}

// `seeds` are the addresses to start from.
pub fn hand_over(parcels: [Parcel], seeds: [Address], policy: Policy) -> Outcome {
  // Files with the same bytes are one file to the network.
  distinct_parcels = Map.of(parcels, parcel => (parcel.content.key, parcel)).values()
  var waiting = distinct_parcels.map(parcel => Placement.new(parcel, policy))
  var placements = Map<Id, Placement>()

  with Known = Directory.new() {
    if not waiting.is_empty() { call_roll(Set.of(seeds), policy) }
    for _ in 0..max_rounds {
      if waiting.is_empty() { break }
      place_all(edit waiting, policy)
      for placement in waiting { placements[placement.tally.content.key] = placement }

      // A long run outlasts some of the peers that confirmed a file early in it.
      call_roll(holder_addresses(placements), policy)
      living = Known.living()
      waiting.clear()
      for _, edit placement in placements {
        if placement.drop_departed(living) { waiting.push(placement) }
      }
    }

    Outcome {
      placements,
      living_peers: Known.living().count(peer => peer.id != policy.leaver),
      silent_addresses: Known.silent_count(),
    }
  }
}

fn place_all(edit placements: [Placement], policy: Policy) {
  file_count = placements.size
  with Progress = Counter {} {
    tasks.cancel_when(
      () => tasks.each(edit placements, max_tasks: policy.jobs, (_, placement) => {
        placement.find_holders(policy)
        Progress.add()
      }),
      () => while tasks.sleep(progress_interval) is :woke {
        Log.line("hand-over: {Progress.total()} of {file_count} files done")
      },
    )
  }
}

fn holder_addresses(placements: Map<Id, Placement>) -> Set<Address> {
  var addresses = Set<Address>()
  for _, placement in placements {
    for holder in placement.tally.holders { addresses.add(holder.address) }
  }

  addresses
}

// Finds out who is at each address now. Any question would do, so this asks the smallest.
fn call_roll(addresses: Set<Address>, policy: Policy) {
  _ = tasks.map(
    addresses.keys(),
    max_tasks: policy.jobs,
    address => questions.ask_nearest(address, policy.leaver, 1),
  )
}
