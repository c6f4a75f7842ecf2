// The machines that are about to be switched off. They may give referrals, and nothing more.
import ./contact { Contact }
import ./id { Id }

pub data Leavers {
  own_id: Id,
  // Each address that the user named as leaving, and who answered there.
  named: List<Contact> = [],
}

// A machine may have several addresses, or restart under a new identifier, so either will do.
pub fn Leavers.has(self, peer: Contact) -> Bool {
  peer.id == @own_id or @named.any(leaver => leaver.id == peer.id or leaver.address == peer.address)
}
