// The machines that are about to be switched off. They may give referrals, and nothing more.
//
// There are two lists of them. `NamedLeavers` is what the user named, and never changes. So each
// tally and lookup can keep a copy, and be proved to leave those machines out whatever other tasks
// do. But a machine may restart under a new identifier, or turn up at another address, so
// `KnownLeavers` starts from that list and grows. The whole run shares it through `Leaving`, which
// is asked just before a peer is used, and again at the last checks.
import ./contact { Address, Contact }
import ./id { Id }

pub data NamedLeavers {
  own_id: Id,
  machines: List<Contact> = [],  // each address that was named, and who answered there at the start
}

pub fn NamedLeavers.has(self, peer: Contact) -> Bool { is_among(peer, @own_id, @machines) }

// A machine may have several addresses, or restart under a new identifier, so either will do.
fn is_among(peer: Contact, own_id: Id, leavers: [Contact]) -> Bool {
  peer.id == own_id or leavers.any(leaver => leaver.id == peer.id or leaver.address == peer.address)
}

pub shared port Leaving = KnownLeavers { has, has_met_own_id, addresses, recognize }

pub type KnownLeavers {
  own_id: Id,
  sightings: List<Contact>,  // everywhere that a leaver has answered, and as whom
}
  // A leaver stays one for the rest of the run.
  claim every method {
    every leaver in old @sightings { @sightings.has(leaver) }
  }

pub fn KnownLeavers.new(named: NamedLeavers) -> KnownLeavers {
  claim result.own_id == named.own_id and result.sightings == named.machines

  KnownLeavers { own_id: named.own_id, sightings: named.machines }
}

fn KnownLeavers.has(self, peer: Contact) -> Bool {
  claim result
    == (peer.id == @own_id
      or any leaver in @sightings { leaver.id == peer.id or leaver.address == peer.address })

  is_among(peer, @own_id, @sightings)
}

fn KnownLeavers.has_met_own_id(self) -> Bool { @sightings.any(leaver => leaver.id == @own_id) }

fn KnownLeavers.addresses(self) -> Set<Address> {
  claim every address: Address {
    result.has(address) == any leaver in @sightings { leaver.address == address }
  }

  Set.of(@sightings.map(leaver => leaver.address))
}

// Takes note of who has answered where. This is the only way in which the list grows.
fn KnownLeavers.recognize(edit self, speaker: Contact) {
  // Whoever answers at a leaver's address is leaving, at every address.
  claim if any leaver in old @sightings { leaver.address == speaker.address } {
    every address: Address { @has(Contact { id: speaker.id, address }) }
  }

  // An address is our own from our peer's first answer there, whoever answers afterward.
  claim if speaker.id == @own_id {
    every id: Id { @has(Contact { id, address: speaker.address }) }
  }

  // No leaver is forgotten, and only an answer from one of them adds to them.
  claim @own_id == old @own_id
  claim every contact: Contact {
    @sightings.has(contact)
      == ((old @sightings).has(contact)
        or contact == speaker
          and (speaker.id == @own_id or any leaver in old @sightings {
            leaver.id == speaker.id or leaver.address == speaker.address
          }))
  }

  if is_among(speaker, @own_id, @sightings) { @sightings.push_unique(speaker) }
}
