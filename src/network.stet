// What can be asked of a peer. A provider makes one attempt, within a time limit of its own.
import ./contact { Address }
import ./id { Id }
import ./lookup { Referral }
import ./tally { Receipt }

// An error, or an answer that makes no sense, is none, just as silence is.
pub port Network {
  // Asks for the `count` peers that this one knows nearest to `key`.
  nearest(address: Address, key: Id, count: Size) within forever -> Referral?

  // Asks whether this peer has the file.
  holds(address: Address, key: Id) within forever -> Receipt?
}
