// A network of peers in memory.
import tasks
import ./contact { Address, Contact }
import ./directory { Known }
import ./id { Id }
import ./line
import ./lookup { Referral }
import ./network { Network, Parcel }
import ./samples { alias_of, one_to, peer }
import ./tally { Content, Receipt }

pub type Storing =
  | properly
  | forgets
  | evicts  // It drops its other files to keep this one.
  | refuses
  | is_busy
  | loses_file
  | loses_reply
  | stalls
  | dies
  | confirms_and_dies
  | unreadable

pub data FakePeer {
  id: Id,
  knows: List<Contact> = [],
  files: Map<Id, Size> = Map(),
  room: Int = 1 << 40,
  storing: Storing = :properly,
  is_silent: Bool = false,
  misses: Int = 0,  // It leaves this many more questions unanswered.
  // This one takes over the address, with no files, once a file is confirmed.
  successor: Id? = none,
  // It restarts under this identifier, with its files, once it has given a referral.
  next_id: Id? = none,
}

pub shared type FakeNetwork {
  pub peers: Map<Address, FakePeer> = Map(),
  pub aliases: Map<Address, Address> = Map(),  // Each leads to the peer at another address.
  pub calls_left: Map<Address, Int> = Map(),  // Then the address is silent, whoever is behind it.
  pub arrivals: List<(Id, Id)> = [],  // the peer and the key of each upload that reached one
}

with Network = FakeNetwork {}

// Peers 1 to `count` all know each other, and we know the last.
pub fn start_network(count: Size) {
  Network.add_group(one_to(count))
  Known.note_mentions([peer(count)])
}

// Adds peers that all know each other.
pub fn FakeNetwork.add_group(edit self, numbers: [Int]) {
  for number in numbers { @add(number, numbers) }
}

// Gives a peer a second address, and has everyone list it at both.
pub fn FakeNetwork.add_alias(edit self, number: Int) {
  @aliases[alias_of(number)] = peer(number).address
  for _, edit there in @peers {
    there.knows.push(Contact { id: peer(number).id, address: alias_of(number) })
  }
}

pub fn FakeNetwork.add(edit self, number: Int, knows: [Int]) {
  @peers[peer(number).address] = FakePeer {
    id: peer(number).id,
    knows: knows.filter(other => other != number).map(other => peer(other)),
  }
}

fn FakeNetwork.home_of(self, address: Address) -> Address { @aliases.get(address) else address }

fn FakeNetwork.answers(edit self, address: Address) -> Bool {
  if edit @calls_left.get(address) is some(left) {
    if left == 0 { return false }
    left -= 1
  }

  edit there = @peers.get(@home_of(address)) else return false
  there.misses -= 1
  there.misses < 0 and not there.is_silent
}

// XOR distance, worked out a byte at a time and without the program's own code.
pub fn plain_distance(a: Id, b: Id) -> List<u8> {
  List.filled_by(32, i => a.words[i / 8].be_bytes()[i % 8] ^ b.words[i / 8].be_bytes()[i % 8])
}

pub FakeNetwork is Network {
  fn nearest(edit self, address: Address, key: Id, count: Size) -> Network.nearest {
    if not @answers(address) { return :ok(none) }
    edit there = @peers[@home_of(address)]
    var contacts = there.knows.sorted_by(known => plain_distance(known.id, key))
    contacts.truncate(count)
    referral = Referral { id: there.id, contacts }
    if there.next_id.take() is some(id) { there.id = id }
    :ok(referral)
  }

  fn holds(edit self, address: Address, key: Id) -> Network.holds {
    if not @answers(address) { return :ok(none) }
    edit there = @peers[@home_of(address)]
    there.is_silent = there.storing is :confirms_and_dies and there.files.has(key)
    receipt = Receipt { id: there.id, key, size: there.files.get(key) }
    if there.files.has(key) and there.successor is some(id) {
      there = FakePeer { id, knows: there.knows }
    }

    :ok(receipt)
  }

  fn store(edit self, address: Address, parcel: Parcel) -> Network.store {
    if not @answers(address) { return :ok(:broke_off) }
    Content { key, size } = parcel.content
    @arrivals.push((@peers[@home_of(address)].id, key))
    edit there = @peers[@home_of(address)]
    if size > there.room { return :ok(:full) }
    if there.storing is :evicts { there.files.clear() }
    if there.storing is :properly | :evicts | :loses_reply | :confirms_and_dies {
      there.files[key] = size
      there.room -= size
    }

    there.is_silent = there.storing is :dies
    :ok(match there.storing {
      :properly | :forgets | :evicts | :dies | :confirms_and_dies => :accepted
      :refuses => :refused
      :is_busy => :put_off
      :loses_file | :loses_reply => :broke_off
      :stalls => :stalled
      :unreadable => :unreadable
    })
  }
}

// Makes each call of the enclosing network take a second, or five if it gets no answer.
pub data Slow {}

pub Slow is Network {
  fn nearest(self, address: Address, key: Id, count: Size) -> Network.nearest {
    answer = Network.nearest(address, key, count)
    _ = tasks.sleep(if answer is :ok(some(_)) { 1s } else { 5s })
    answer
  }

  fn holds(self, address: Address, key: Id) -> Network.holds {
    answer = Network.holds(address, key)
    _ = tasks.sleep(if answer is :ok(some(_)) { 1s } else { 5s })
    answer
  }

  forward store
}

// Keeps the enclosing network's uploads within the limits, as the real one does.
pub data Metered {}

pub Metered is Network {
  fn store(self, address: Address, parcel: Parcel) -> Network.store {
    :ok(line.take_turn(parcel.content, () => {
      if Network.store(address, parcel) is :ok(ended) { ended } else { :broke_off }
    }))
  }

  forward nearest, holds
}

// The whole seconds that `work` takes.
pub fn seconds_for(work: fn()) -> Int {
  start = Clock.monotonic()
  work()
  (Clock.monotonic() - start).seconds()
}
