// Hands over all of the files, several at a time.
import tasks
import ./conduct { Conduct, ConductBook }
import ./contact { Address }
import ./directory { Directory, Known }
import ./id { Id }
import ./leavers { KnownLeavers, Leaving }
import ./line
import ./meter { Meter }
import ./network { Network, Parcel }
import ./placement { Aim, Placement }
import ./policy { Policy }
import ./progress { Progress }
import ./questions
import ./region_cache { RegionCache, Regions }
import ./roll_call { call_roll, identify_leavers }
import ./search
import ./tally { Replica }

// Peers that keep leaving mustn't keep the command running for good.
const max_rounds = 3

pub data Outcome {
  placements: Map<Id, Placement>,  // by the file's key
  living_peers: Int,
  silent_addresses: Int,
  has_met_own_id: Bool,
  bytes_charged: Int,
}

// It starts from `seeds`, and from the named leavers.
pub fn hand_over(parcels: [Parcel], seeds: [Address], policy: Policy) -> Outcome {
  claim before search.look_up(_, _, given) { identical(given, policy) }

  Progress.begin(:greeting)
  with Leaving = KnownLeavers.new(policy.named_leavers),
      Known = Directory.new(policy.named_leavers),
      Regions = RegionCache.new(),
      Conduct = ConductBook.new() {
    starts = seeds + policy.named_leavers.machines.map(leaver => leaver.address)
    if not parcels.is_empty() { call_roll(Set.of(starts), policy) }
    Outcome {
      placements: place_in_rounds(parcels, policy),
      living_peers: Set.of(Known.living().map(peer => peer.id)).size,
      silent_addresses: Known.silent_count(),
      has_met_own_id: Leaving.has_met_own_id(),
      bytes_charged: Meter.bytes_charged(),
    }
  }
}

// Places the files, and then again those that have lost a holder meanwhile.
fn place_in_rounds(parcels: [Parcel], policy: Policy) -> Map<Id, Placement> {
  // The roll is called after the last file is placed, and has the holders of earlier rounds too.
  claim after place_all(_, _) returned _ { call_roll called }
  claim before Placement.drop_lost(placement, _, _) {
    last call_roll(addresses, _) returned _
      and every holder in placement.tally.holders { addresses.has(holder.address) }
  }

  // Each holder was then among the living, under its own identifier and at its own address.
  claim every _, placement in result {
    every holder in placement.tally.holders {
      last Known.living() returned present and present.has(holder)
    }
  }

  // The living leave out the known leavers, who had been asked who they are after the last upload.
  claim after place_all(_, _) returned _ { identify_leavers called }
  claim before identify_leavers(addresses, _) {
    last Leaving.addresses() returned known and identical(known, addresses)
  }

  claim after identify_leavers(_, _) returned _ { Known.living called }

  // Each holder had also confirmed the file once more, after the last upload to anyone.
  claim never uses Network.store except [place_all]
  claim after place_all(_, _) returned _ { confirm_again called }
  claim every _, placement in result {
    every holder in placement.tally.holders {
      last confirm_again(_, _) returned confirmed
        and confirmed.has(Replica { holder, content: placement.tally.content })
    }
  }

  var waiting = new_placements(parcels, policy)
  var placements = Map<Id, Placement>()
  for _ in 0..max_rounds {
    if waiting.is_empty() { break }
    place_all(edit waiting, policy)
    for placement in replace(edit waiting, []) {
      key = placement.tally.content.key
      placements[key] = placement
    }

    // A long run outlasts some of the copies that were confirmed early in it. Asking for them all
    // takes a while too, so the quick roll call comes last.
    Progress.begin(:checking)
    confirmed = confirm_again(replicas_in(placements), policy)
    identify_leavers(Leaving.addresses(), policy)
    call_roll(holder_addresses(placements), policy)
    living = Known.living()
    for _, edit placement in placements {
      if placement.drop_lost(living, confirmed) { waiting.push(placement) }
    }
  }

  placements
}

// Files with the same bytes are one file to the network.
fn new_placements(parcels: [Parcel], policy: Policy) -> List<Placement> {
  claim every placement in result { placement.tally.named_leavers.value == policy.named_leavers }

  named_leavers = Frozen.of(policy.named_leavers)
  var by_key = Map<Id, Placement>()
  for parcel in parcels {
    if edit by_key.get(parcel.content.key) is some(placement) {
      placement.add_spare(parcel)
    } else {
      by_key[parcel.content.key] = Placement.new(parcel, named_leavers, policy.copies)
    }
  }

  by_key.values()
}

fn place_all(edit placements: [Placement], policy: Policy) {
  if policy.limits.has_any() {
    place_rarest_first(edit placements, policy)
  } else {
    work_on_each(edit placements, "", policy, placement => place(edit placement, policy, :safety))
  }
}

// A limit may end the uploads at any point, so those that save the most files come first.
fn place_rarest_first(edit placements: [Placement], policy: Policy) {
  placements.sort_by(placement => (placement.tally.content.size, placement.tally.content.key.words))
  count_existing_copies(edit placements, policy)

  // A file that gets no copy in its round has nowhere left to go, and drops out.
  for copies in 1..=policy.copies {
    if placements.all(placement => placement.tally.holders.size < copies - 1) { break }
    send_in_order(:copies(copies), ", sending copy {copies}", edit placements, policy)
  }

  send_in_order(:nearest_holders, ", sending to nearer peers", edit placements, policy)
}

// Takes each file that's due toward the aim. Their first uploads start in the files' order.
fn send_in_order(aim: Aim, step: Str, edit placements: [Placement], policy: Policy) {
  Progress.begin(:placing(0, placements.count(placement => placement.is_due(aim)), step))
  tasks.each(edit placements, max_tasks: policy.jobs, (_, placement) => {
    if not placement.is_due(aim) { return }
    key = placement.tally.content.key
    line.hold_place(key, () => place(edit placement, policy, aim))
    Progress.count_file()
  })
}

fn place(edit placement: Placement, policy: Policy, aim: Aim) {
  placement.send_copies(policy, aim)
  while placement.switch_to_spare() { placement.send_copies(policy, aim) }
}

fn count_existing_copies(edit placements: [Placement], policy: Policy) {
  claim never uses Network.store

  work_on_each(edit placements, ", looking for copies", policy, placement => {
    placement.count_existing_copies(policy)
  })
}

// `step` is what the progress lines say of the work.
fn work_on_each(
  edit placements: [Placement],
  step: Str,
  policy: Policy,
  work: concurrent fn(edit Placement),
) {
  Progress.begin(:placing(0, placements.size, step))
  tasks.each(edit placements, max_tasks: policy.jobs, (_, placement) => {
    work(edit placement)
    Progress.count_file()
  })
}

fn replicas_in(placements: Map<Id, Placement>) -> List<Replica> {
  var replicas = List<Replica>()
  for _, placement in placements {
    content = placement.tally.content
    replicas += placement.tally.holders.map(holder => Replica { holder, content })
  }

  replicas
}

// Returns the replicas that are still there. Our own later uploads may have pushed some out.
fn confirm_again(replicas: [Replica], policy: Policy) -> Set<Replica> {
  claim every replica in result { is_still_held(replica) returned true }

  answers = tasks.map(replicas, max_tasks: policy.jobs, replica => is_still_held(replica))
  var confirmed = Set<Replica>()
  for i, replica in replicas {
    if answers[i] { confirmed.add(replica) }
  }

  confirmed
}

fn is_still_held(replica: Replica) -> Bool {
  claim if result {
    last questions.ask_holds(replica.holder.address, replica.content.key) returned some(receipt)
      and receipt.confirms(replica.holder, replica.content)
  }

  receipt = questions.ask_holds(replica.holder.address, replica.content.key) else return false
  receipt.confirms(replica.holder, replica.content)
}

fn holder_addresses(placements: Map<Id, Placement>) -> Set<Address> {
  claim every _, placement in placements {
    every holder in placement.tally.holders { result.has(holder.address) }
  }

  var addresses = Set<Address>()
  for _, placement in placements {
    for holder in placement.tally.holders { addresses.add(holder.address) }
  }

  addresses
}
