// Counts the peers that have confirmed holding a file, and decides whether the file is safe.
import ./contact { Contact, is_ranked, rank }
import ./id { Id }
import ./leavers { NamedLeavers }
import ./policy { Count }

// A file as the network knows it. The key is the SHA-256 of its bytes.
pub data Content { key: Id, size: Size }

// The peer `id` says how many bytes it keeps under `key`, or none if it doesn't have that file.
pub data Receipt { id: Id, key: Id, size: Size? }

// One peer's copy of one file.
pub data Replica { holder: Contact, content: Content }

pub type Tally {
  pub readonly content: Content,
  pub readonly named_leavers: Frozen<NamedLeavers>,  // All the files share this.
  pub readonly required: Count,
  pub readonly holders: List<Contact> = [],
}
  // A named leaver never counts, by its identifier or by the address that it was named at.
  claim every holder in @holders { holder.id != @named_leavers.own_id }
  claim every holder in @holders {
    every leaver in @named_leavers.machines {
      holder.id != leaver.id and holder.address != leaver.address
    }
  }
  // No peer counts twice, whether it has two addresses or has changed its identifier.
  claim every i in 0..@holders.size {
    every j in 0..i {
      @holders[i].id != @holders[j].id and @holders[i].address != @holders[j].address
    }
  }

pub fn Tally.new(content: Content, named_leavers: Frozen<NamedLeavers>, required: Count) -> Tally {
  claim result.holders.is_empty()
  claim result.content == content
    and result.named_leavers == named_leavers
    and result.required == required

  Tally { content, named_leavers, required }
}

// Whether a receipt shows that this very peer has the whole of this very file.
pub fn Receipt.confirms(self, peer: Contact, content: Content) -> Bool {
  @id == peer.id and @key == content.key and @size == content.size
}

// Whether a confirmation from this peer would add a copy.
pub fn Tally.has_place_for(self, peer: Contact) -> Bool {
  not @named_leavers.has(peer)
    and @holders.all(holder => holder.id != peer.id and holder.address != peer.address)
}

// Counts `peer` if its receipt confirms the file. This is the only way to become a holder.
pub fn Tally.count(edit self, peer: Contact, receipt: Receipt) {
  claim @holders
    == if receipt.id == peer.id
        and receipt.key == @content.key
        and receipt.size == @content.size
        and not @named_leavers.has(peer)
        and every holder in old @holders {
          holder.id != peer.id and holder.address != peer.address
        } {
          old @holders + [peer]
        } else {
          old @holders
        }

  claim identical(self, Tally { ..old self, holders: @holders })

  if receipt.confirms(peer, @content) and @has_place_for(peer) { @holders.push(peer) }
}

// Stops counting the holders that are no longer there.
pub fn Tally.keep_holders(edit self, kept: Set<Contact>) {
  claim @holders == (old @holders).filter(holder => kept.has(holder))

  @holders.retain(holder => kept.has(holder))
}

// A run with limits may count more copies than are required. These are the nearest, in order.
pub fn Tally.nearest_holders(self) -> List<Contact> {
  claim result.size == min(@holders.size, @required) and is_ranked(result, @content.key)
  claim every named in result { @holders.has(named) }

  var nearest = @holders
  rank(edit nearest, @content.key)
  nearest.truncate(@required)
  nearest
}

// Whether the file would be safe without the holders that are farther from it than `peer`.
pub fn Tally.is_safe_within(self, peer: Contact) -> Bool {
  key = @content.key
  @holders.count(holder => key.distance_to(holder.id) <= key.distance_to(peer.id)) >= @required
}

pub fn Tally.is_safe(self) -> Bool {
  claim result == (@holders.size >= @required)

  // However it's set up, a safe file outlives the machines that are leaving.
  claim if result {
    any holder in @holders { not @named_leavers.has(holder) }
  }

  @holders.size >= @required
}
