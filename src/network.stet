// What can be asked of a peer. A provider makes one attempt, within a time limit of its own.
import ./contact { Address }
import ./id { Id }
import ./limits { Limit }
import ./lookup { Referral }
import ./stamp { Stamp }
import ./tally { Content, Receipt }

// A file to hand over. `stamp` is from when its bytes were hashed.
pub data Parcel { content: Content, path: Path, stamp: Stamp }

pub type Upload =
  | accepted  // The peer says that it stored the file, which doesn't yet count as a copy.
  | full
  | refused
  | put_off  // The peer is busy, or ran out of patience. It may take the file on another try.
  | broke_off  // The connection or the peer failed. The file may or may not have arrived.
  | stalled  // The same, but only after we had waited as long as we may.
  | unreadable  // Our own file can't be read, or has changed.
  | held_back(Limit)  // It was never started.
  | out_of_time  // We broke it off at --stop-after. The file may or may not have arrived.

// An error, or an answer that makes no sense, is none, just as silence is.
pub port Network {
  // Asks for the `count` peers that this one knows nearest to `key`. Lookups rely on getting that
  // many different contacts, and take fewer to mean that it knows no others.
  nearest(address: Address, key: Id, count: Size) within forever -> Referral?

  // Asks whether this peer has the file.
  holds(address: Address, key: Id) within forever -> Receipt?

  // Sends the file.
  store(address: Address, parcel: Parcel) within forever -> Upload
}
