// A finished lookup has met every peer around its key, and so has settled who is nearest to other
// keys too. A region is all the identifiers that begin with the same bits. Each peer inside it is
// nearer to a key inside it than any peer outside is.
import ./contact { Contact, is_ranked, rank }
import ./id { Id, prefixes_decide }
import ./lookup { Lookup }

pub type Region { center: Id, prefix_bits: Int, pub readonly living: List<Contact> }
  claim every peer in @living { @covers(peer.id) }

// The largest region that lies wholly inside the window of a complete lookup.
pub fn Region.settled_by(found: Lookup) -> Region {
  prefix_bits = match found.edge() {
    some(edge) => found.key.shared_bits(edge) + 1
    none => 0
  }

  living = found.living().filter(peer => found.key.shared_bits(peer.id) >= prefix_bits)
  Region { center: found.key, prefix_bits, living }
}

pub fn Region.covers(self, id: Id) -> Bool { @center.shared_bits(id) >= @prefix_bits }

pub fn Region.is_whole_network(self) -> Bool { @prefix_bits == 0 }

pub fn Region.is_around(self, other: Region) -> Bool {
  @prefix_bits <= other.prefix_bits and @covers(other.center)
}

pub fn Region.ranked_for(self, key: Id) -> List<Contact> {
  claim is_permutation(result, @living) and is_ranked(result, key)

  var peers = @living
  rank(edit peers, key)
  peers
}

// Reusing a region for another key never passes over a nearer peer outside it.
pub proof fn outsiders_are_farther(region: Region, key: Id, outsider: Id) {
  require region.covers(key), not region.covers(outsider)
  claim every peer in region.living { key.distance_to(peer.id) < key.distance_to(outsider) } by {
    prefixes_decide(region.center, key, peer.id, outsider)
  }
}

// A region doesn't reach as far as the last contact that its lookup kept.
pub proof fn stays_inside_window(found: Lookup, id: Id) {
  claim if found.edge() is some(edge) and Region.settled_by(found).covers(id) {
    found.key.distance_to(id) < found.key.distance_to(edge)
  }
}
