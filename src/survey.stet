// Asks the living peers nearest to a file whether they have it.
import tasks
import ./contact { Contact }
import ./id { Id }
import ./leavers { Leaving }
import ./policy { Policy }
import ./questions
import ./region_cache { Regions }
import ./search
import ./tally { Receipt }

const min_peers = 20

pub data Answer { peer: Contact, receipt: Receipt }

type Survey {
  key: Id,
  wanted: Int,
  asked: Set<Contact> = Set(),
  answers: List<Answer> = [],  // These are from different peers, none of them leaving.
}

// Returns what each peer answered, or none if --max-peers kept us from finding any.
pub fn ask_around(key: Id, policy: Policy) -> List<Answer>? {
  claim before search.look_up(sought, _, given) { sought == key and identical(given, policy) }
  claim if result is some(answers) {
    every answer in answers { was_given(answer) }
  }

  var survey = Survey { key, wanted: max(min_peers, policy.copies) }
  if Regions.has_settled_everyone() {
    survey.ask_among(Regions.settled_near(key), policy)
    return survey.answers
  }

  ending = search.look_outward(key, policy, ranked => {
    survey.ask_among(ranked, policy)
    survey.is_complete() and survey.has_served_neighbors(ranked)
  })

  if ending is :cut_short and survey.asked.is_empty() { none } else { survey.answers }
}

spec fn was_given(answer: Answer) -> Bool {
  questions.ask_holds(answer.peer.address, _) returned some(answer.receipt)
}

fn Survey.is_complete(self) -> Bool { @answers.size >= @wanted }

// A lookup settles a region of fewer peers than it met. If that's too few for a survey, every file
// there would need lookups of its own, so it pays to look a little wider once.
fn Survey.has_served_neighbors(self, ranked: [Contact]) -> Bool {
  ranked.size / 2 > @wanted or Regions.settled_near(@key).size >= @wanted
}

// A peer that turns out to be silent, replaced or leaving gives its place to the next.
fn Survey.ask_among(edit self, ranked: [Contact], policy: Policy) {
  claim every answer in @answers { (old @answers).has(answer) or was_given(answer) }

  loop {
    peers = @next_peers(ranked)
    if peers.is_empty() { return }

    answers = tasks.map(peers, max_tasks: policy.parallel, peer => ask(peer, @key))
    @asked.extend(peers)
    for answer in answers {
      if answer is some(given) { @answers.push(given) }
    }
  }
}

fn ask(peer: Contact, key: Id) -> Answer? {
  claim if result is some(answer) { was_given(answer) }

  receipt = try questions.ask_holds(peer.address, key)
  if receipt.id == peer.id and not Leaving.has(peer) { Answer { peer, receipt } } else { none }
}

fn Survey.next_peers(self, ranked: [Contact]) -> List<Contact> {
  var chosen = List<Contact>(), ids = Set.of(@answers.map(answer => answer.peer.id))
  for peer in ranked {
    if ids.size >= @wanted { break }
    if not @asked.has(peer) and ids.add(peer.id) { chosen.push(peer) }
  }

  chosen
}
