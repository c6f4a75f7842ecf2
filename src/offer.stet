// Gives one peer its turn at one file, at one address.
import ./conduct { Conduct, Objection }
import ./contact { Contact }
import ./history { History, Response, Stage }
import ./leavers { Leaving }
import ./line
import ./network { Network, Parcel, Upload }
import ./questions
import ./tally { Content, Receipt }

// `confirmation` is the peer's own answer, if the turn ended with its having the file.
pub data Turn { history: History, confirmation: Receipt? }

// What came back when an address was asked whether the peer has the file.
type Reply = silence | other_peer | lacks_it | has_it

// Sends the file only if the peer lacks it. Whatever an upload seemed to do, the peer is asked
// again afterward, and only that answer counts.
pub fn offer(peer: Contact, parcel: Parcel, earlier: History = History {}) -> Turn {
  // The three tries are for all of the peer's addresses together, and a lost copy isn't sent again.
  claim Network.store.calls.size <= max(3 - earlier.uploads.size, 0)
  claim if earlier.dropped_copy is not none { Network.store never called }
  claim result.history.uploads.size == earlier.uploads.size + Network.store.calls.size
    and result.history.dropped_copy == earlier.dropped_copy

  claim if result.confirmation is some(receipt) {
    questions.ask_holds(peer.address, parcel.content.key) returned some(receipt)
  }

  // A file only goes to this peer, once it has answered as itself and isn't known to be leaving.
  claim before Network.store(address, _) {
    address == peer.address
      and last Leaving.has(peer) returned false
      and last questions.ask_holds(peer.address, _) returned some(receipt)
      and receipt.id == peer.id
  }

  content = parcel.content
  var history = earlier
  loop {
    receipt = questions.ask_holds(peer.address, content.key)
    reply = read_reply(receipt, peer, content)
    stage = history.stage()

    // Others may find out meanwhile that the peer is leaving or full, so the wait comes first.
    if reply is :other_peer | :lacks_it and stage is not :out_of_time {
      line.wait_for_turn(content)
    }

    objection = Conduct.objection(peer.id, content.size)
    ending = reason_not_to_send(reply, stage, Leaving.has(peer), objection)
      else reason_not_to_ask_again(send(peer, parcel, edit history))
    response = ending else continue

    // The upload's own answer may have been lost.
    if response is :confirmed(:sent) { Conduct.note_acceptance(peer.id) }
    history.note_response(peer.address, response)
    return Turn { history, confirmation: if response is :confirmed(_) { receipt } else { none } }
  }
}

fn read_reply(answer: Receipt?, peer: Contact, content: Content) -> Reply {
  receipt = answer else return :silence
  if receipt.id != peer.id { return :other_peer }
  if receipt.confirms(peer, content) { :has_it } else { :lacks_it }
}

// The first row that matches wins, and the comments say where that matters.
table reason_not_to_send(
  reply: Reply,
  stage: Stage,
  is_leaving: Bool,
  objection: Objection?,
) -> Response? {
  // We broke the upload off ourselves, so the limit gets the blame for anything but a copy.
  :silence    | :out_of_time     | _    | _               => :held_back(:stop_after)
  :other_peer | :out_of_time     | _    | _               => :held_back(:stop_after)
  :lacks_it   | :out_of_time     | _    | _               => :held_back(:stop_after)
  :silence    | _                | _    | _               => :absent(:silent)

  // Whatever a leaver answers, it doesn't count, isn't sent the file and isn't said to refuse.
  _           | _                | true | _               => :absent(:leaving)
  :other_peer | _                | _    | _               => :absent(:replaced)

  // A copy counts however the peer has taken uploads.
  :has_it     | :none_sent       | _    | _               => :confirmed(:found)
  :has_it     | :dropped(origin) | _    | _               => :confirmed(origin)
  :has_it     | _                | _    | _               => :confirmed(:sent)

  // What the peer did with this file goes before what it did with others.
  :lacks_it   | :dropped(_)      | _    | _               => :lost_it
  :lacks_it   | :finished        | _    | _               => :refused
  :lacks_it   | _                | _    | some(:full)     => :full
  :lacks_it   | _                | _    | some(:given_up) => :refused
  :lacks_it   | _                | _    | none            => none
}

// After these uploads, the peer can't have gained the file.
table reason_not_to_ask_again(upload: Upload) -> Response? {
  :full             => :full
  :unreadable       => :unreadable
  :held_back(limit) => :held_back(limit)
  :accepted or :refused or :put_off or :broke_off or :stalled or :out_of_time => none
}

// Makes one upload, and notes how it went, for this file and for the others.
fn send(peer: Contact, parcel: Parcel, edit history: History) -> Upload {
  upload = if Network.store(peer.address, parcel) is :ok(ended) { ended } else { :broke_off }
  history.uploads.push(upload)

  size = parcel.content.size
  if upload is :full { Conduct.note_full(peer.id, size) }
  if upload is :accepted { Conduct.note_acceptance(peer.id) }
  if not history.has_tries_left() { Conduct.note_last_try(peer.id, size, history.uploads) }
  upload
}
