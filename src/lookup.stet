// The state of one Kademlia lookup. It says whom to ask next and is told what they answered, so it
// never waits.
import ./contact { Address, Contact, is_ranked, rank }
import ./id { Id, xor_number }
import ./leavers { NamedLeavers }
import ./policy { Count }

// A peer's answer: who it is, and the peers that it knows nearest to the key.
pub data Referral { id: Id, contacts: List<Contact> }

pub type Step = ask(Address) | wait | stop

pub type Lookup {
  pub readonly key: Id,
  pub readonly named_leavers: NamedLeavers,
  pub readonly width: Size,
  pub readonly max_questions: Count,

  // The nearest `width` contacts that we've heard of. Dead ones and leavers keep their places,
  // since they take up places in referrals too. So once each living peer here has named its nearest
  // `width`, none of them knows of anyone else who belongs here.
  pub readonly window: List<Contact> = [],
  asked: List<Address> = [],
  awaited: Set<Address> = Set(),
  answered: Set<Contact> = Set(),
}
  claim is_ranked(@window, @key)
  // No address is asked twice, so referrals can't lead in a circle.
  claim every i in 0..@asked.size {
    every j in 0..i { @asked[i] != @asked[j] }
  }
  // Nor can a chain of ever new addresses go on for good.
  claim @asked.size <= @max_questions

pub fn Lookup.new(
  key: Id,
  named_leavers: NamedLeavers,
  width: Size,
  max_questions: Count,
  known: [Contact],
) -> Lookup {
  claim result.answered.is_empty() and result.asked.is_empty()
  claim result.key == key
    and result.named_leavers == named_leavers
    and result.max_questions == max_questions
  claim keeps_nearest(result.window, known, key, width)

  Lookup { key, named_leavers, width, max_questions, window: nearest(known, key, width) }
}

// A contact is only left out if there's no room, and nobody who was kept is farther.
spec fn keeps_nearest(window: [Contact], contacts: [Contact], key: Id, width: Int) -> Bool {
  every contact in contacts {
    window.has(contact)
      or window.size == width
        and every kept in window { xor_number(key, kept.id) <= xor_number(key, contact.id) }
  }
}

pub fn nearest(contacts: [Contact], key: Id, count: Size) -> List<Contact> {
  claim is_ranked(result, key)
  claim keeps_nearest(result, contacts, key, count)

  var distinct_contacts = Set.of(contacts).keys()
  rank(edit distinct_contacts, key)
  distinct_contacts.truncate(count)
  distinct_contacts
}

// A leaver is asked like any other, since it may be the only peer that the user could name.
fn Lookup.nearest_unasked(self) -> Address? {
  @window.first_where(contact => not @asked.has(contact.address))?.address
}

// Says what to do next. Whoever is told to ask has to pass the outcome to `hear`.
pub fn Lookup.next(edit self) -> Step {
  claim @asked == if result is :ask(address) { old @asked + [address] } else { old @asked }
  claim @window == old @window
    and @answered == old @answered
    and @max_questions == old @max_questions

  // Nobody is told to wait unless a question is open.
  claim if result is :wait { not @awaited.is_empty() }

  // It only stops once nothing is left to ask, or it has run out of questions.
  claim if result is :stop {
    @awaited.is_empty() and (@is_complete() or @asked.size == @max_questions)
  }

  if @asked.size < @max_questions and @nearest_unasked() is some(address) {
    @asked.push(address)
    @awaited.add(address)
    return :ask(address)
  }

  if @awaited.is_empty() { :stop } else { :wait }
}

// Takes in what the peer at `address` answered, or none if it stayed silent.
pub fn Lookup.hear(edit self, address: Address, answer: Referral?) {
  // Only the peer that spoke becomes alive, and none of those that it mentions.
  claim every contact in @answered {
    (old @answered).has(contact)
      or answer is some(referral) and contact == Contact { id: referral.id, address }
  }

  claim @asked == old @asked and @max_questions == old @max_questions
  claim not @awaited.has(address)
  claim keeps_nearest(@window, old @window, @key, @width)
  claim if answer is some(referral) { keeps_nearest(@window, referral.contacts, @key, @width) }

  @awaited.swap_remove(address)
  referral = answer else return

  // The peer is whoever it says it is, which may not be who we were told to expect there.
  speaker = Contact { id: referral.id, address }
  @answered.add(speaker)
  @window = nearest(@window + [speaker] + referral.contacts, @key, @width)
}

// Whether everyone in the window has answered or been given up on.
pub fn Lookup.is_complete(self) -> Bool { @awaited.is_empty() and @nearest_unasked() is none }

// The peers in the window that answered for themselves, nearest first, without the named leavers.
pub fn Lookup.living(self) -> List<Contact> {
  claim every contact in result { @answered.has(contact) and not @named_leavers.has(contact) }
  claim every contact in @window {
    if @answered.has(contact) and not @named_leavers.has(contact) { result.has(contact) }
  }

  claim is_ranked(result, @key)

  @window.filter(contact => @answered.has(contact) and not @named_leavers.has(contact))
}

// The farthest in the window, or none if there was room for everyone that we heard of.
pub fn Lookup.edge(self) -> Id? {
  if @window.size < @width { none } else { @window.last()?.id }
}

// A copy for the caller of a port that holds this lookup.
pub fn Lookup.snapshot(self) -> Lookup { self }
