// What this run has learned about the network. The work on every file shares it, through `Known`.
import ./contact { Address, Contact }
import ./id { Id }
import ./leavers { Leavers }
import ./region { Region }

pub type Standing = untried | alive(Id) | silent

pub shared port Known = Directory {
  contacts,
  standing,
  is_leaving,
  has_met_own_id,
  leaver_addresses,
  note_leaver,
  living,
  silent_count,
  has_others_in,
  note_mentions,
  note_answer,
  note_silence,
}

pub type Directory {
  leavers: Leavers,
  heard_of: Set<Contact> = Set(),
  standings: Map<Address, Standing>,
}
  // A leaver stays one for the rest of the run.
  claim every method {
    every leaver in old @leavers.named { @leavers.named.has(leaver) }
  }

pub fn Directory.new(leavers: Leavers) -> Directory {
  // Only the named leavers have answered so far.
  claim every address, standing in result.standings {
    standing is :alive(id) and leavers.named.has(Contact { id, address })
  }

  claim result.leavers == leavers

  var standings = Map<Address, Standing>()
  for leaver in leavers.named { standings[leaver.address] = :alive(leaver.id) }
  Directory { leavers, standings }
}

// Everyone that we've heard of, alive or not.
fn Directory.contacts(self) -> List<Contact> { @heard_of.keys() }

fn Directory.standing(self, address: Address) -> Standing { @standings.get(address) else :untried }

// If our peer restarts under a new identifier, it's still the machine that will be switched off.
fn Directory.is_leaving(self, peer: Contact) -> Bool { @leavers.has(peer) }

fn Directory.has_met_own_id(self) -> Bool { @leavers.named.any(met => met.id == @leavers.own_id) }

fn Directory.leaver_addresses(self) -> Set<Address> {
  claim every leaver in @leavers.named { result.has(leaver.address) }

  Set.of(@leavers.named.map(leaver => leaver.address))
}

fn Directory.note_leaver(edit self, leaver: Contact) {
  claim every address: Address { @is_leaving(Contact { id: leaver.id, address }) }
  claim identical(@standings, old @standings)

  @leavers.named.push_unique(leaver)
}

// The other peers that have answered for themselves, and haven't gone silent or been replaced.
fn Directory.living(self) -> Set<Contact> {
  claim every contact in result { @standing(contact.address) == :alive(contact.id) }
  claim every contact in result { not @leavers.has(contact) }

  @heard_of.filter(contact => {
    @standing(contact.address) == :alive(contact.id) and not @is_leaving(contact)
  })
}

fn Directory.silent_count(self) -> Int { @standings.count((_, standing) => standing is :silent) }

// Whether we've heard of someone in the region who might take a file, and whom it doesn't list.
fn Directory.has_others_in(self, region: Region) -> Bool {
  // Nobody is overlooked who's alive, or whom we've heard of and haven't tried.
  claim result or every other in @heard_of {
    not region.covers(other.id)
      or region.living.has(other)
      or @leavers.has(other)
      or @standings.get(other.address) is some(standing) and standing != :alive(other.id)
  }

  @heard_of.any(other => {
    region.covers(other.id) and not region.living.has(other) and @may_be_living(other)
  })
}

fn Directory.may_be_living(self, contact: Contact) -> Bool {
  standing = @standing(contact.address)
  (standing is :untried or standing == :alive(contact.id)) and not @is_leaving(contact)
}

fn Directory.note_mentions(edit self, contacts: [Contact]) {
  // Hearsay neither brings a peer to life nor back from silence.
  claim identical(@standings, old @standings)

  @heard_of.extend(contacts)
}

fn Directory.note_answer(edit self, speaker: Contact) {
  // The speaker replaces whoever was at its address, and nobody else is affected.
  claim every address: Address {
    @standing(address)
      == if address == speaker.address { :alive(speaker.id) } else { (old self).standing(address) }
  }

  // An address is our own from our peer's first answer there, whoever answers afterward.
  claim if speaker.id == @leavers.own_id {
    every id: Id { @is_leaving(Contact { id, address: speaker.address }) }
  }

  // No leaver is forgotten, and only an answer from one of them adds to them.
  claim @leavers.own_id == old @leavers.own_id
  claim every contact: Contact {
    @leavers.named.has(contact)
      == ((old @leavers.named).has(contact)
        or contact == speaker
          and (speaker.id == @leavers.own_id or any leaver in old @leavers.named {
            leaver.id == speaker.id or leaver.address == speaker.address
          }))
  }

  @leavers.recognize(speaker)
  @heard_of.add(speaker)
  @standings[speaker.address] = :alive(speaker.id)
}

fn Directory.note_silence(edit self, silent: Address) {
  claim every address: Address {
    @standing(address) == if address == silent { :silent } else { (old self).standing(address) }
  }

  @standings[silent] = :silent
}
