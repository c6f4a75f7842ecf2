// The fake peers that the real main is run against, over simulated HTTP, and ways to look at them.
import codec
import sha256
import server/scenarios { FakeResponse, PeerRequest, Peers, peer_address }
import ../fake_network { plain_distance }
import ../id { Id }
import ../samples { id_of }

with scenarios
with Peers = Swarm {}

// Each peer is named by the first byte of its identifier. Mine is the one that's leaving.
pub const mine = "187"
pub const other_names: List<Text> = ["1", "129", "186", "200", "30", "60", "90", "150"]

pub data Question { key: Text, at: Moment }

pub shared type Swarm {
  pub urls: Map<Text, Text> = Map(),
  pub leaving: List<Text> = [mine],  // the peers that must get no upload
  pub next_ids: Map<Text, Id> = Map(),  // what a peer restarts as, after its next answer
  pub restarted: Map<Text, Id> = Map(),  // and what it has answered as since
  pub stored: Map<(Text, Text), Size> = Map(),  // sizes, by peer and key
  pub uploads: List<Text> = [],  // the peer that got each upload so far
  pub bodies: List<Text> = [],  // and what it got
  pub upload_statuses: Map<Text, Int> = Map(),  // for the peers that don't take files
  pub next_statuses: Map<Text, List<Int>> = Map(),  // for a peer's next uploads, where 0 hangs up
  pub upload_delay_ms: Int = 0,  // before those peers say so
  pub delay_ms: Int = 0,  // before each referral
  pub questions: List<Question> = [],  // the calls for referrals so far
  pub redirects: Map<Text, Text> = Map(),  // to whom a peer sends its callers on
  pub first_entries: List<Text> = [],  // what each referral has ahead of the real peers
  pub hangs: Map<Text, Text> = Map(),  // the kind of call that a peer never answers
  pub evicting: List<Text> = [],  // the peers that keep only their latest file
}

pub Swarm is Peers {
  fn respond(edit self, request: PeerRequest) -> FakeResponse {
    if @redirects.get(request.peer) is some(other) {
      location = "{@urls[other]}/{request.route[1..].join("/")}"
      return FakeResponse { status: 307, headers: [("location", location)] }
    }

    if @hangs.get(request.peer) is some(call) and request.route.has(call) {
      return FakeResponse { status: 500, delay_ms: 3_600_000 }
    }

    own_id = @restarted.get(request.peer) else id_named(request.peer)
    if @next_ids.swap_remove(request.peer) is some(id) { @restarted[request.peer] = id }
    match request.route {
      ["GET", "nearest", key] => {
        @questions.push(Question { key, at: request.at })

        // A lookup asks for more peers than there are, so their order doesn't matter.
        peers = @urls.map((name, url) => "\{\"id\":\"{id_named(name)}\",\"url\":\"{url}\"}")
        count = request.query["count"].to_int() else panic("the count is a number")
        entries = (@first_entries + peers).first_items(count).join(",")
        FakeResponse { body: "\{\"id\":\"{own_id}\",\"peers\":[{entries}]}", delay_ms: @delay_ms }
      }
      ["GET", "holds", key] => {
        size = @stored.get((request.peer, key)).map(bytes => "{bytes}") else "null"
        FakeResponse { body: "\{\"id\":\"{own_id}\",\"key\":\"{key}\",\"size\":{size}}" }
      }
      ["PUT", "files", key] => {
        expect not @leaving.has(request.peer)  // A leaver is never given a file.
        expect key == key_of(request.body)     // Nor is anyone given the wrong bytes.
        @uploads.push(request.peer)
        @bodies.push(request.body)
        if @upload_statuses.get(request.peer) is some(status) {
          return FakeResponse { status, delay_ms: @upload_delay_ms }
        }

        if edit @next_statuses.get(request.peer) is some(statuses) and not statuses.is_empty() {
          status = statuses.remove(0)
          if status != 201 { return FakeResponse { status } }
        }

        if @evicting.has(request.peer) { @stored.retain((at, _) => at.0 != request.peer) }
        @stored[(request.peer, key)] = request.body.size
        FakeResponse { status: 201 }
      }
      else => FakeResponse { status: 404 }
    }
  }
}

// "200b" is a second address of peer 200.
pub fn id_named(name: Str) -> Id {
  id_of(name.trim_suffix("b").to_int() else panic("a peer's name is a number"))
}

pub fn key_of(text: Str) -> Text { codec.hex(sha256.sha256(text)) }

pub fn add_peer(name: Str) {
  url = peer_address(name)
  Peers.urls[name] = url
}

// All of the peers but mine.
pub fn others() -> List<Text> { Peers.urls.keys().filter(name => name != mine) }

// These peers, or else all of the others, with the nearest to this file first.
pub fn ranked_for(text: Str, among: List<Text>? = none) -> List<Text> {
  key = Id.read(key_of(text)) else panic("a key is an identifier")
  (among else others()).sorted_by(name => plain_distance(id_named(name), key))
}

pub fn holders_of(text: Str) -> List<Text> {
  Peers.urls.keys().filter(name => Peers.stored.has((name, key_of(text))))
}

pub fn uploads_to(name: Str) -> Int { Peers.uploads.count(peer => peer == name) }

// Puts the file on the peers at these places in its ranking, where the nearest is 1.
pub fn put_copies(text: Str, places: [Int]) {
  ranked = ranked_for(text)
  for place in places { Peers.stored[(ranked[place - 1], key_of(text))] = text.size }
}

// ## What a run prints

pub const warning = "No peer answered as --id. If yours is still running, use --self.\n"

// A part of a file's line, which names the peers at these places in its ranking.
pub fn on_peers(text: Str, places: [Int]) -> Text {
  ranked = ranked_for(text)
  " on " + places.map(place => copy "{id_named(ranked[place - 1])}".first_bytes(8)).join(" ")
}

pub fn totals(sent: Str, to_send: Str, lone_files: Int) -> Text {
  "\nBytes sent: {sent}. Bytes still to send: {to_send}. Files with no other copy: {lone_files}.\n"
}
