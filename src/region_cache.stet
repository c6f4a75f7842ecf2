// The regions that finished lookups have settled, so that files near them need no lookup.
import ./contact { Contact, is_ranked }
import ./directory { Known }
import ./id { Id }
import ./region { Region, outsiders_are_farther }

pub shared port Regions = RegionCache { settled_near, has_settled_everyone, add }

pub type RegionCache {
  regions: List<Region> = [],  // None of these overlap.
}

pub fn RegionCache.new() -> RegionCache { RegionCache {} }

// The nearest living peers to `key`, in order, as far as earlier lookups have settled them.
fn RegionCache.settled_near(self, key: Id) -> List<Contact> {
  claim is_ranked(result, key)
  claim result.is_empty()
    or any known in @regions { known.covers(key) and is_permutation(result, known.living) }

  // No nearer peer is passed over. It's all of a region in which the directory knows of nobody else
  // who may be alive, and everyone outside that is farther.
  claim result.is_empty()
    or last Known.has_others_in(used) returned false
      and is_permutation(result, used.living)
      and every other: Id {
        used.covers(other)
          or every peer in result { key.distance_to(peer.id) < key.distance_to(other) }
      }

  region = @regions.first_where(known => known.covers(key)) else return []
  if is_outdated(region) { return [] }

  prove every other: Id {
    region.covers(other)
      or every peer in region.living { key.distance_to(peer.id) < key.distance_to(other) }
  } by {
    if not region.covers(other) { outsiders_are_farther(region, key, other) }
  }

  region.ranked_for(key)
}

// Whether `settled_near` gives the whole network, whatever the key.
fn RegionCache.has_settled_everyone(self) -> Bool {
  @regions.any(known => known.is_whole_network() and not is_outdated(known))
}

fn RegionCache.add(edit self, take region: Region) {
  // A wider region is the better one, unless it's no longer of use.
  @regions = @regions.filter(known => not (known.is_around(region) and is_outdated(known)))
  if region.living.is_empty()
      or @regions.any(known => known.is_around(region) and not region.is_around(known)) {
    return
  }

  @regions.retain(known => not region.is_around(known))
  @regions.push(region)
}

// A region is of no use once someone has turned up there whom its lookup missed.
fn is_outdated(region: Region) -> Bool { Known.has_others_in(region) }
