// Short ways for tests to write identifiers, contacts, files and a policy.
import file_details
import io
import system
import ./contact { Address, Contact }
import ./id { Id }
import ./leavers { NamedLeavers }
import ./network { Parcel }
import ./policy { Policy }
import ./stamp { Stamp }
import ./tally { Content }

// The identifier whose first byte is `number`, so that XOR distances can be worked out by hand.
pub fn id_of(number: Int) -> Id { Id { words: [u64(number) << 56, 0, 0, 0] } }

pub fn number_of(id: Id) -> Int { Int(id.words[0] >> 56) }

pub fn address_of(number: Int) -> Address {
  Address.parse("http://peer{number}.example") else panic("that is an origin")
}

// A second address for that peer.
pub fn alias_of(number: Int) -> Address { address_of(1000 + number) }

pub fn peer(number: Int) -> Contact { Contact { id: id_of(number), address: address_of(number) } }

pub fn numbers_of(contacts: [Contact]) -> List<Int> { contacts.map(found => number_of(found.id)) }

pub fn only_leaver(number: Int) -> NamedLeavers { NamedLeavers { own_id: id_of(number) } }

// The numbers of copies that generated tests ask for.
pub type FewCopies = Int where 1 <= it <= 5

pub fn one_to(last: Size) -> List<Int> { List.filled_by(last, i => i + 1) }

// Peer 255 is the one that's leaving.
pub const usual_policy = Policy {
  named_leavers: only_leaver(255),
  copies: 3,
  parallel: 3,
  jobs: 8,
  max_peers: 1000,
}

pub fn parcel_for(key: Id, size: Size = 10) -> Parcel {
  time = system.FileTime.from_seconds(0)
  stamp = Stamp { kind: :file, size, device: 1, inode: 1, modified: time, status_changed: time }

  Parcel { content: Content { key, size }, path: "file", stamp }
}

// What another program may do to a file.
pub type Meddling = reads | writes(Writing, keeps_size: Bool, keeps_time: Bool)
pub type Writing = in_place | after_emptying | by_replacing

pub fn Meddling.apply(self, path: Path) {
  before = file_details.metadata(path, follow: false) else panic("the file is there")
  if self is :reads { _ = io.read(path) }
  :writes(writing, keeps_size, keeps_time) = self else return
  text = "z".repeat(if keeps_size { before.size } else { before.size + 1 })
  if writing is :by_replacing {
    io.save(path, text)
  } else {
    file = io.open_to_write(path)
    if writing is :after_emptying { file.resize(0) }
    file.write_at(0, text)
  }

  if keeps_time {
    file_details.set_times(path, before.modified, before.accessed)
  }
}
