// Gets one file onto the nearest living peers that will take it.
import tasks
import ./contact { Contact }
import ./history { History }
import ./id { Id }
import ./leavers { NamedLeavers }
import ./limits { Limit }
import ./lookup { Lookup }
import ./network { Network, Parcel }
import ./offer { Turn }
import ./policy { Count, Policy }
import ./questions
import ./region_cache { Regions }
import ./search
import ./survey
import ./tally { Replica, Tally }

// Why the work on a file was given up before the peers ran out.
pub type Obstacle = too_many_peers | unreadable

// How far to take a file. A run with limits goes by the last two, which make one upload at a time.
pub type Aim =
  | safety           // All of the required copies.
  | copies(Count)    // This many copies, on any peers.
  | nearest_holders  // The nearer peers too, for a file that's safe on farther ones.

pub type Placement {
  parcel: Parcel,
  spares: List<Parcel> = [],  // Other files with the same bytes.
  pub readonly tally: Tally,
  pub readonly histories: Map<Id, History> = Map(),  // by the peer's identifier
  pub readonly obstacle: Obstacle? = none,
  // The limit that stopped an upload. Limits only get tighter, so no other upload is tried.
  pub readonly held_back_by: Limit? = none,
}

pub fn Placement.new(
  parcel: Parcel,
  named_leavers: Frozen<NamedLeavers>,
  copies: Count,
) -> Placement {
  claim result.tally.named_leavers == named_leavers

  Placement { parcel, tally: Tally.new(parcel.content, named_leavers, copies) }
}

pub fn Placement.add_spare(edit self, spare: Parcel) { @spares.push(spare) }

// If our file couldn't be sent and another has the same bytes, goes on with that and returns true.
pub fn Placement.switch_to_spare(edit self) -> Bool {
  if @obstacle is not some(:unreadable) { return false }
  spare = @spares.pop() else return false
  @parcel = spare
  @obstacle = none
  for _, edit history in @histories { history.restart_if_unreadable() }
  true
}

// Asks the nearest living peers whether they have the file already. It sends nothing.
pub fn Placement.count_existing_copies(edit self, policy: Policy) {
  claim never uses Network.store
  claim before Tally.count(_, peer, receipt) {
    questions.ask_holds(peer.address, _) returned some(receipt)
  }

  answers = survey.ask_around(@parcel.content.key, policy) else {
    @obstacle = :too_many_peers
    return
  }

  for answer in answers { @tally.count(answer.peer, answer.receipt) }
}

// Offers the file to ever farther peers, until the aim is met or there's nobody left to try.
pub fn Placement.send_copies(edit self, policy: Policy, aim: Aim = :safety) {
  // The peers come from a lookup or a region for this file's key, and both give them nearest first.
  claim before search.look_up(sought, _, _) { sought == (old @parcel).content.key }
  claim before Placement.offer_in_turn(_, ranked, _) {
    Regions.settled_near((old @parcel).content.key) returned ranked
      or Lookup.living(_) returned ranked
  }

  // The widening doesn't go on for good.
  claim search.look_up.calls.size <= policy.max_peers

  key = @parcel.content.key
  ending = search.look_outward(key, policy, ranked => {
    @offer_in_turn(ranked, aim)
    @is_stopped() or @has_met(aim, ranked.last())
  })

  if ending is :cut_short { @obstacle = :too_many_peers }
}

// Stops counting the holders that aren't among the living or whose copies aren't among the
// confirmed, and says whether there were any. One that lost the file isn't sent it again, which
// might only push out another.
pub fn Placement.drop_lost(edit self, living: Set<Contact>, confirmed: Set<Replica>) -> Bool {
  // It takes both the identifier and the address. Another peer that answers there won't do.
  claim @tally.holders == (old @tally.holders).filter(holder => {
    living.has(holder) and confirmed.has(Replica { holder, content: old @tally.content })
  })

  claim @tally.content == old @tally.content
  claim result == any holder in old @tally.holders { not @tally.holders.has(holder) }

  content = @tally.content
  kept = Set.of(@tally.holders.filter(holder => {
    living.has(holder) and confirmed.has(Replica { holder, content })
  }))

  lost = @tally.holders.filter(holder => not kept.has(holder))
  for holder in lost {
    @histories.get_or_insert(holder.id, History {}).note_drop(holder.address, living.has(holder))
  }

  @tally.keep_holders(kept)
  not lost.is_empty()
}

// Whether it's this file's turn, when the files are being taken toward this aim.
pub fn Placement.is_due(self, aim: Aim) -> Bool {
  match aim {
    :safety => true
    :copies(count) => @tally.holders.size == count - 1 and not @is_stopped()
    :nearest_holders => @tally.is_safe() and not @is_stopped()
  }
}

fn Placement.is_stopped(self) -> Bool { @obstacle is not none or @held_back_by is not none }

// Whether the aim is met, given that the peers nearer than `reached` have been tried.
fn Placement.has_met(self, aim: Aim, reached: Contact?) -> Bool {
  match aim {
    :safety | :copies(_) => @tally.holders.size >= @copies_wanted(aim)
    :nearest_holders => reached is some(peer) and @tally.is_safe_within(peer)
  }
}

fn Placement.copies_wanted(self, aim: Aim) -> Count {
  match aim {
    :safety => @tally.required
    :copies(count) => count
    :nearest_holders => @tally.holders.size + 1
  }
}

// Offers the file to as many peers at once as it lacks copies, so it never gets more than it needs,
// and a peer is only passed over for a farther one if it has failed.
fn Placement.offer_in_turn(edit self, ranked: [Contact], aim: Aim) {
  // Only what a peer said at its own address is ever counted for it.
  claim before Tally.count(_, peer, receipt) {
    questions.ask_holds(peer.address, _) returned some(receipt)
  }

  // The file only goes to peers that were chosen from this ranking, and only those count as tried.
  claim before Placement.next_peers(_, choices, _) { choices == ranked }
  claim before offer.offer(peer, _, _) {
    any Placement.next_peers(_, _, _) returned chosen { chosen.has(peer) }
  }

  // It seeks just the copies that the aim calls for.
  claim before Placement.next_peers(_, _, wanted) {
    match aim {
      :safety => wanted == (old @tally).required
      :copies(count) => wanted == count
      :nearest_holders => true
    }
  }

  // No named leaver is offered the file, by its identifier or by the address that it was named at.
  claim before offer.offer(peer, _, _) {
    peer.id != (old @tally).named_leavers.own_id
      and every leaver in (old @tally).named_leavers.machines {
        peer.id != leaver.id and peer.address != leaver.address
      }
  }

  claim before Placement.record(_, peer, turn) { offer.offer(peer, _, _) returned turn }

  while not @is_stopped() {
    peers = @next_peers(ranked, @copies_wanted(aim))
    if peers.is_empty() or @has_met(aim, peers[0]) { return }

    turns = tasks.map(peers, peer => offer.offer(peer, @parcel, @history_with(peer.id)))
    prove every i, peer in peers {
      if turns[i].confirmation is some(receipt) {
        questions.ask_holds(peer.address, _) returned some(receipt)
      }
    }

    for i, peer in peers { @record(peer, turns[i]) }
  }
}

fn Placement.next_peers(self, ranked: [Contact], wanted: Count) -> List<Contact> {
  claim result.is_empty() or @tally.holders.size + result.size <= wanted
  claim every peer in result {
    ranked.has(peer)
      and not @history_with(peer.id).dead_ends.has(peer.address)
      and not @tally.named_leavers.has(peer)
  }

  // A peer only gets another turn, at another address, if it was absent from the last.
  claim every peer in result { @history_with(peer.id).latest is none | some(:absent(_)) }

  // A peer that could add a copy and hasn't been tried is only left out for enough nearer ones.
  claim every i, peer in ranked {
    @history_with(peer.id).dead_ends.has(peer.address)
      or @history_with(peer.id).latest is some(response) and response is not :absent(_)
      or not @tally.has_place_for(peer)
      or result.any(chosen => chosen.id == peer.id)
      or @tally.holders.size + result.size >= wanted
        and every chosen in result { ranked[..i].has(chosen) }
  }

  var chosen = List<Contact>()
  for peer in ranked {
    if @tally.holders.size + chosen.size >= wanted { break }
    is_new = @is_owed_a_turn(peer) and chosen.all(other => other.id != peer.id)
    if is_new and @tally.has_place_for(peer) { chosen.push(peer) }
  }

  chosen
}

fn Placement.is_owed_a_turn(self, peer: Contact) -> Bool {
  (@histories.get(peer.id) else return true).allows_turn_at(peer.address)
}

fn Placement.history_with(self, peer: Id) -> History { @histories.get(peer) else History {} }

fn Placement.record(edit self, peer: Contact, turn: Turn) {
  @histories[peer.id] = turn.history
  if turn.confirmation is some(receipt) { @tally.count(peer, receipt) }
  if turn.history.latest is some(:unreadable) { @obstacle = :unreadable }
  if turn.history.latest is some(:held_back(limit)) { @held_back_by = limit }
}
