// Who this run has heard of, and who is alive. The work on every file shares it, through `Known`.
import ./contact { Address, Contact }
import ./id { Id }
import ./leavers { Leaving, NamedLeavers }
import ./region { Region }

pub type Standing = untried | alive(Id) | silent

pub shared port Known = Directory {
  contacts,
  standing,
  living,
  silent_count,
  has_others_in,
  note_mentions,
  note_answer,
  note_silence,
}

pub type Directory { heard_of: Set<Contact> = Set(), standings: Map<Address, Standing> }

pub fn Directory.new(named: NamedLeavers) -> Directory {
  // The named leavers have answered so far, and nobody else.
  claim every leaver in named.machines { result.standings.has(leaver.address) }
  claim every address, standing in result.standings {
    standing is :alive(id) and named.machines.has(Contact { id, address })
  }

  var standings = Map<Address, Standing>()
  for leaver in named.machines { standings[leaver.address] = :alive(leaver.id) }
  Directory { standings }
}

// Everyone that we've heard of, alive or not.
fn Directory.contacts(self) -> List<Contact> { @heard_of.keys() }

fn Directory.standing(self, address: Address) -> Standing { @standings.get(address) else :untried }

// The other peers that have answered for themselves, and haven't gone silent or been replaced.
fn Directory.living(self) -> Set<Contact> {
  claim every contact in result { @standing(contact.address) == :alive(contact.id) }
  claim every contact in result { Leaving.has(contact) returned false }

  @heard_of.filter(contact => {
    @standing(contact.address) == :alive(contact.id) and not Leaving.has(contact)
  })
}

fn Directory.silent_count(self) -> Int { @standings.count((_, standing) => standing is :silent) }

// Whether we've heard of someone in the region who might take a file, and whom it doesn't list.
fn Directory.has_others_in(self, region: Region) -> Bool {
  // Nobody is overlooked who's alive, or whom we've heard of and haven't tried.
  claim result or every other in @heard_of {
    not region.covers(other.id)
      or region.living.has(other)
      or Leaving.has(other) returned true
      or @standings.get(other.address) is some(standing) and standing != :alive(other.id)
  }

  @heard_of.any(other => {
    region.covers(other.id) and not region.living.has(other) and @may_be_living(other)
  })
}

fn Directory.may_be_living(self, contact: Contact) -> Bool {
  standing = @standing(contact.address)
  (standing is :untried or standing == :alive(contact.id)) and not Leaving.has(contact)
}

fn Directory.note_mentions(edit self, contacts: [Contact]) {
  // Hearsay neither brings a peer to life nor back from silence.
  claim identical(@standings, old @standings)

  @heard_of.extend(contacts)
}

fn Directory.note_answer(edit self, speaker: Contact) {
  // The speaker replaces whoever was at its address, and nobody else is affected.
  claim every address: Address {
    @standing(address)
      == if address == speaker.address { :alive(speaker.id) } else { (old self).standing(address) }
  }

  // The known leavers are told of every answer, and of nothing else.
  claim Leaving.recognize(speaker) called and Leaving.recognize.calls.size == 1

  Leaving.recognize(speaker)
  @heard_of.add(speaker)
  @standings[speaker.address] = :alive(speaker.id)
}

fn Directory.note_silence(edit self, silent: Address) {
  claim every address: Address {
    @standing(address) == if address == silent { :silent } else { (old self).standing(address) }
  }

  @standings[silent] = :silent
}
