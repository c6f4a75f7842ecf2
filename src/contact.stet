// How to reach a peer, and how peers are ranked for a key.
import ./id { Id, xor_number }

// The origin of a peer's HTTP service. Case, a default port and a final slash don't tell two apart.
pub type Address { pub readonly origin: Text }

// Returns none unless `text` is a bare http or https origin. With a path or a query, a referral
// could aim our uploads at some other service on that host.
pub fn Address.parse(text: Str) -> Address? {
  lowered = text.lower_ascii()
  (scheme, rest) = lowered.cut_text("://")
  usual_port = match scheme {
    "http" => 80
    "https" => 443
    else => return none
  }

  (host, port) = try Url.split_host_port((try rest).trim_suffix("/"))
  if Url.host_kind(host) is not some(:name | :v4(_) | :v6(_, _)) { return none }
  Address { origin: "{scheme}://{host}:{port else usual_port}" }
}

// Someone's word that the peer `id` is at `address`. Only a reply from there shows that it's true.
pub data Contact { id: Id, address: Address }

pub spec fn is_ranked(contacts: [Contact], key: Id) -> Bool {
  every i in 0..contacts.size {
    every j in i..contacts.size {
      xor_number(key, contacts[i].id) <= xor_number(key, contacts[j].id)
    }
  }
}

// Puts the contacts in order, with the nearest to `key` first.
pub fn rank(edit contacts: [Contact], key: Id) {
  claim is_permutation(contacts, old contacts)
  claim is_ranked(contacts, key)

  contacts.sort_with((a, b) => key.distance_to(a.id) < key.distance_to(b.id))
}
