// The machines that are about to be switched off. They may give referrals, and nothing more.
import ./contact { Contact }
import ./id { Id }

pub data Leavers {
  own_id: Id,
  named: List<Contact> = [],  // Where the leavers have answered, and as whom.
}

// A machine may have several addresses, or restart under a new identifier, so either will do.
pub fn Leavers.has(self, peer: Contact) -> Bool {
  peer.id == @own_id or @named.any(leaver => leaver.id == peer.id or leaver.address == peer.address)
}

// Wherever a leaver answers, and whatever it answers as there, is leaving too.
pub fn Leavers.recognize(edit self, speaker: Contact) {
  if @has(speaker) { @named.push_unique(speaker) }
}
