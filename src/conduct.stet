// How each peer has taken this run's uploads, and so which files it's worth sending. This goes by a
// peer's identifier, so it holds at all of its addresses.
import ./id { Id }
import ./network { Upload }

// A stalled upload costs minutes and a failed one costs its bytes, so a peer only gets a few files
// to waste in each way.
const max_wasted_files = 3

// Why a peer isn't worth sending a file.
pub type Objection = full | given_up

pub shared port Conduct = ConductBook { objection, note_full, note_last_try, note_acceptance }

pub type ConductBook { peers: Map<Id, PeerConduct> = Map() }

type PeerConduct {
  no_room_for: Size? = none,       // the smallest file that it was too full to take
  stalled_sizes: List<Size> = [],  // the files whose last try stalled
  failed_sizes: List<Size> = [],   // the files whose every try broke off
  has_accepted: Bool = false,
}

pub fn ConductBook.new() -> ConductBook { ConductBook {} }

// Being full comes first only because it tells the user more.
fn ConductBook.objection(self, peer: Id, size: Size) -> Objection? {
  conduct = try @peers.get(peer)
  if conduct.is_full_for(size) { return :full }
  if conduct.is_given_up_for(size) { :given_up } else { none }
}

// A peer that had no room for one file may still take a smaller one.
fn PeerConduct.is_full_for(self, size: Size) -> Bool {
  @no_room_for is some(smallest) and size >= smallest
}

// A peer that wastes large files may still take those of under half their size. If any smaller one
// would do, files that came in falling sizes would each be wasted too.
fn PeerConduct.is_given_up_for(self, size: Size) -> Bool {
  // The rule on stalls rounds half of an odd size down, and the later rule on failures is exact.
  // Nothing needs that difference, but it decides which files are sent, so NOTES.md keeps it.
  has_wasted_enough(@stalled_sizes, up_to: 2 * size + 1)
    or not @has_accepted and has_wasted_enough(@failed_sizes, up_to: 2 * size)
}

fn has_wasted_enough(sizes: [Size], up_to: Int) -> Bool {
  sizes.count(size => size <= up_to) >= max_wasted_files
}

fn ConductBook.note_full(edit self, peer: Id, size: Size) {
  edit conduct = @peers.get_or_insert(peer, PeerConduct {})
  if not conduct.is_full_for(size) { conduct.no_room_for = size }
}

// `tries` are all that one file gets at this peer.
fn ConductBook.note_last_try(edit self, peer: Id, size: Size, tries: [Upload]) {
  edit conduct = @peers.get_or_insert(peer, PeerConduct {})
  if tries.last() is some(:stalled) { conduct.stalled_sizes.push(size) }
  if tries.all(tried => tried is :broke_off) { conduct.failed_sizes.push(size) }
}

fn ConductBook.note_acceptance(edit self, peer: Id) {
  @peers.get_or_insert(peer, PeerConduct {}).has_accepted = true
}
