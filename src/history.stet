// What has passed between one file and one peer, at any of the peer's addresses.
import ./contact { Address }
import ./limits { Limit }
import ./network { Upload }

const max_uploads = 3

// How a peer's turn at the file ended, or what came of its copy later.
pub type Response =
  | confirmed(Origin)
  | full
  | refused
  | unreadable
  | held_back(Limit)
  | lost_it          // It confirmed the file, but no longer had it later.
  | absent(Absence)  // This address is of no use, but the peer may have another.

// Whether a peer had its copy already, or got it from us in this run.
pub type Origin = found | sent

pub type Absence =
  | silent
  | replaced  // Another peer answers there.
  | leaving   // It's a leaver's address or identifier.

pub data History {
  uploads: List<Upload> = [],     // how each try ended
  latest: Response? = none,       // This is what the report tells of.
  dead_ends: List<Address> = [],  // where the peer was absent
  dropped_copy: Origin? = none,   // This is set once the peer has been a holder, and is dropped.
}

// How far the uploads to the peer have got.
pub type Stage =
  | none_sent
  | worth_retrying
  | out_of_time  // --stop-after broke the last one off.
  | finished     // The peer gave a final answer, or has had all of its tries.
  | dropped(Origin)

pub fn History.stage(self) -> Stage {
  if @dropped_copy is some(origin) { return :dropped(origin) }
  match @uploads.last() else return :none_sent {
    :out_of_time => :out_of_time
    :put_off | :broke_off | :stalled => if @has_tries_left() { :worth_retrying } else { :finished }
    :accepted | :full | :refused | :unreadable | :held_back(_) => :finished
  }
}

pub fn History.has_tries_left(self) -> Bool { @uploads.size < max_uploads }

// A peer only gets another turn if it was absent from the last, and then at another address.
pub fn History.allows_turn_at(self, address: Address) -> Bool {
  @latest is none | some(:absent(_)) and not @dead_ends.has(address)
}

pub fn History.note_response(edit self, address: Address, response: Response) {
  @latest = response
  if response is :absent(_) { @dead_ends.push(address) }
}

// The last checks didn't find the peer's copy at `address`. If the peer is living, it has lost it.
pub fn History.note_drop(edit self, address: Address, is_living: Bool) {
  @dropped_copy = if @latest == :confirmed(:sent) { :sent } else { :found }
  @note_response(address, if is_living { :lost_it } else { :absent(:silent) })
}

// If our file couldn't be read in the peer's turn, the peer gets a new one, with all of its tries.
pub fn History.restart_if_unreadable(edit self) {
  if @latest is some(:unreadable) { self = History { dead_ends: @dead_ends } }
}
