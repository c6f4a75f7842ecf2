// Asks the living peers nearest to a file whether they have it.
import tasks
import ./contact { Contact }
import ./directory { Known }
import ./id { Id }
import ./policy { Policy }
import ./questions
import ./search
import ./tally { Receipt }

const min_peers = 20

type Survey {
  key: Id,
  wanted: Int,
  asked: Set<Contact> = Set(),
  answers: List<(Contact, Receipt)> = [],  // These are from different peers, none of them leaving.
}

// Returns what each peer answered, or none if --max-peers kept us from finding any.
pub fn ask_around(key: Id, policy: Policy) -> List<(Contact, Receipt)>? {
  var survey = Survey { key, wanted: max(min_peers, policy.copies) }
  if Known.has_surveyed_everyone() {
    survey.ask_among(Known.surveyed_near(key), policy)
    return survey.answers
  }

  ending = search.look_outward(key, policy, ranked => {
    survey.ask_among(ranked, policy)
    survey.is_complete() and survey.has_served_neighbors(ranked)
  })

  if ending is :cut_short and survey.asked.is_empty() { none } else { survey.answers }
}

fn Survey.is_complete(self) -> Bool { @answers.size >= @wanted }

// A lookup settles a region of fewer peers than it met. If that's too few for a survey, every file
// there would need lookups of its own, so it pays to look a little wider once.
fn Survey.has_served_neighbors(self, ranked: [Contact]) -> Bool {
  ranked.size / 2 > @wanted or Known.surveyed_near(@key).size >= @wanted
}

// A peer that turns out to be silent, replaced or leaving gives its place to the next.
fn Survey.ask_among(edit self, ranked: [Contact], policy: Policy) {
  loop {
    peers = @next_peers(ranked)
    if peers.is_empty() { return }

    receipts =
      tasks.map(peers, max_tasks: policy.parallel, peer => questions.ask_holds(peer.address, @key))
    for i, peer in peers {
      @asked.add(peer)
      if receipts[i] is some(receipt) and receipt.id == peer.id and not Known.is_leaving(peer) {
        @answers.push((peer, receipt))
      }
    }
  }
}

fn Survey.next_peers(self, ranked: [Contact]) -> List<Contact> {
  var chosen = List<Contact>(), ids = Set.of(@answers.map(((peer, _)) => peer.id))
  for peer in ranked {
    if ids.size >= @wanted { break }
    if not @asked.has(peer) and ids.add(peer.id) { chosen.push(peer) }
  }

  chosen
}
