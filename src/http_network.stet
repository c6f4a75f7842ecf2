// The peers' protocol over HTTP, which README.md describes.
import io
import json { Json }
import tasks
import web
import ./contact { Address, Contact }
import ./countdown { Countdown, Timer }
import ./id { Id }
import ./line
import ./lookup { Referral }
import ./meter { Meter }
import ./network { Network, Parcel, Upload }
import ./stamp
import ./tally { Content, Receipt }
import ./throttle

// A peer may have to hash and sync a large file before it answers an upload.
const upload_patience = 12

// The system may show no progress until a peer has read 128 kB or more, so a slow reader looks
// like a stopped one for minutes.
const slow_reader_allowance = 4m

// An upload has to end some time, even if the peer takes a few bytes now and then.
const min_bytes_per_second = 1024

// The client wants a time limit of its own for an upload, and takes a century for none.
const a_year = 24h * 365

// A Kademlia routing table has at most 20 peers for each bit of an identifier.
const max_table_size = 20 * 256

// Referrals are strangers' words, so they only lead to public hosts and to those in `allowed`.
pub data HttpNetwork { allowed: List<Url>, timeout: Duration }

data NearestReply is Json { id: Id, peers: List<json.RawJson> }
data Mention is Json { id: Id, url: Text }
data HoldsReply is Json { id: Id, key: Id, size: Size? }

pub HttpNetwork is Network {
  fn nearest(self, address: Address, key: Id, count: Size) -> Network.nearest {
    // No answers can keep us asking for more.
    claim HttpNetwork.get.calls.size <= 8

    var asked = count
    loop {
      invariant HttpNetwork.get.calls.size <= 7
      invariant HttpNetwork.get.calls.size == 0
        or asked >= min(1 << (2 * HttpNetwork.get.calls.size), max_table_size)

      reply = @get<NearestReply>(address, "/nearest/{key}?count={asked}") else return :ok(none)

      // One bad entry in a routing table doesn't make the others useless.
      usable = reply.peers.first_items(asked).filter_map(entry => read_contact(entry))
      contacts = lookup.nearest(usable, key, count)

      // But it takes a good one's place, as a repeated entry does, so we ask for those behind it.
      is_hiding_some = contacts.size < count and reply.peers.size >= asked
      if not is_hiding_some or asked >= max_table_size {
        return :ok(Referral { id: reply.id, contacts })
      }

      asked = min(asked * 4, max_table_size)
    }
  }

  fn holds(self, address: Address, key: Id) -> Network.holds {
    reply = @get<HoldsReply>(address, "/holds/{key}") else return :ok(none)
    :ok(Receipt { id: reply.id, key: reply.key, size: reply.size })
  }

  fn store(self, address: Address, parcel: Parcel) -> Network.store {
    :ok(@send_file(address, parcel) catch io.Error(_) { :unreadable })
  }
}

fn read_contact(entry: json.RawJson) -> Contact? {
  mention = try json.try_decode<Mention>(entry.text())
  Contact { id: mention.id, address: try Address.parse(mention.url) }
}

table upload_for(status: u16?) -> Upload {
  some(200..=299)                     => :accepted
  some(413) or some(507)              => :full
  some(408) or some(429) or some(503) => :put_off
  none or some(500..=599)             => :broke_off
  some(_)                             => :refused
}

fn HttpNetwork.send(self, address: Address, path: Url, request: web.Request) -> web.SendResult {
  to = web.join_url(address.origin, path)
  web.send_public(to, request, network: web.Network { reuse: :if_repeatable }, also: @allowed)
}

fn HttpNetwork.get<T: Json + Owned>(self, address: Address, path: Url) -> T? {
  :response(response) = @send(address, path, web.Request { timeout: @timeout }) else return none
  if response.status != 200 { return none }
  json.try_decode<T>(try response.body.utf8())
}

fn HttpNetwork.send_file(self, address: Address, parcel: Parcel) -> Upload {
  // There's one upload at most, and only once its whole size has been charged.
  claim web.upload.calls.size <= 1
  claim before web.upload(_, size, _, _, _) {
    size == parcel.content.size and last Meter.charge(parcel.content, _) returned none
  }

  file = io.open(parcel.path)
  stamp.while_unchanged(file, now => {
    // Other bytes must not go out under this key.
    if now != parcel.stamp { fail file.error(:changed) }
    line.take_turn(parcel.content, () => {
      @put(address, parcel.content, file) catch io.Error(_) { :unreadable }
    })
  })
}

fn HttpNetwork.put(self, address: Address, content: Content, file: io.File) -> Upload {
  patience = @timeout * upload_patience
  request = web.Request {
    method: "PUT",
    headers: [("content-type", "application/octet-stream")],
    timeout: patience + slow_reader_allowance,  // This limits each stall.
  }

  // The client's own time limit would count the waits for --rate, so we keep the time ourselves.
  with Countdown = Timer.new(patience + 1s * (content.size / min_bytes_per_second)) {
    sent = tasks.cancel_when(
      () => web.upload(
        request,
        content.size,
        a_year,
        opened => @send(address, "/files/{content.key}", opened),
        (edit at) => next_piece(file, edit at),
      ),
      () => countdown.wait_for_end(),
    )
    is_stalled = sent is :timed_out or sent is :canceled(none) and countdown.has_run_out()
    if is_stalled { :stalled } else { upload_for(sent.status()) }
  }
}

// Returns the file's next bytes once they may go out, or none at its end.
fn next_piece(file: io.File, edit at: Size) -> List<u8>? {
  claim if succeeds and result is some(piece) {
    last throttle.wait_for_rate(_) returned some(allowed) and piece.size <= allowed
  }

  var ahead = at
  var piece = try file.next_at(edit ahead)

  Countdown.pause()
  allowed = throttle.wait_for_rate(piece.size)
  Countdown.resume()

  piece.truncate(allowed else fail web.SendResult.canceled(none))
  at += piece.size
  piece
}
