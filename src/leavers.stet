// The machines that are about to be switched off. They may give referrals, and nothing more.
import ./contact { Contact }
import ./id { Id }

pub data Leavers {
  own_id: Id,
  named: List<Contact> = [],  // Where the machines that the user named have answered, and as whom.
}

pub fn Leavers.has(self, peer: Contact) -> Bool { peer.id == @own_id or @is_named(peer) }

// A machine may have several addresses, or restart under a new identifier, so either will do.
fn Leavers.is_named(self, peer: Contact) -> Bool {
  @named.any(leaver => leaver.id == peer.id or leaver.address == peer.address)
}

// A named machine's new identifier, or its other address, is leaving too.
pub fn Leavers.recognize(edit self, speaker: Contact) {
  if @is_named(speaker) { @named.push_unique(speaker) }
}
