// Gets one peer to hold one file.
import ./conduct { Conduct }
import ./contact { Contact }
import ./directory { Known }
import ./limits { Limit }
import ./meter
import ./network { Network, Parcel, Upload }
import ./questions
import ./tally { Receipt }

const max_uploads = 3

pub type Response =
  | had_it(Receipt)
  | took_it(Receipt)
  | full
  | refused
  | unreadable
  | held_back(Limit)
  | lost_it                   // It confirmed the file, but no longer had it later.
  | absent(Absence, History)  // This address is of no use, but the peer may have another.

pub type Absence =
  | silent
  | replaced  // Another peer answers there.
  | leaving   // It's a leaver's address or identifier.

// What has passed between one file and one peer, at any of its addresses.
pub data History { uploads: List<Upload> = [], was_holder: Bool = false }

fn History.is_worth_sending(self) -> Bool {
  @uploads.last() is none | some(:put_off | :broke_off | :stalled) and @uploads.size < max_uploads
}

// Sends the file only if the peer lacks it. Whatever an upload seemed to do, the peer is asked
// again afterward, and only that answer counts.
pub fn offer(peer: Contact, parcel: Parcel, earlier: History = History {}) -> Response {
  // The three tries are for all of the peer's addresses together, and a lost copy isn't sent again.
  claim Network.store.calls.size <= max(3 - earlier.uploads.size, 0)
  claim if earlier.was_holder { Network.store never called }
  claim if result is :absent(_, passed_on) {
    passed_on.uploads.size == earlier.uploads.size + Network.store.calls.size
      and passed_on.was_holder == earlier.was_holder
  }

  claim if result is :had_it(receipt) | :took_it(receipt) {
    questions.ask_holds(peer.address, parcel.content.key) returned some(receipt)
  }

  // A file only goes to this peer, once it has answered as itself and isn't known to be leaving.
  claim before Network.store(address, _) {
    address == peer.address
      and last Known.is_leaving(peer) returned false
      and last questions.ask_holds(peer.address, _) returned some(receipt)
      and receipt.id == peer.id
  }

  content = parcel.content
  var history = earlier
  loop {
    answer = questions.ask_holds(peer.address, content.key)
    has_it = answer is some(given) and given.confirms(peer, content)
    if not has_it and history.uploads.last() is some(:out_of_time) {
      return :held_back(:stop_after)
    }

    receipt = answer else return :absent(:silent, history)

    // Others may find out meanwhile that the peer is leaving or full, so the wait comes first.
    if not has_it { meter.wait_for_turn(content) }
    if Known.is_leaving(peer) { return :absent(:leaving, history) }
    if has_it {
      if history.uploads.is_empty() { return :had_it(receipt) }
      Conduct.note_acceptance(peer.id)  // The upload's own answer may have been lost.
      return :took_it(receipt)
    }

    if receipt.id != peer.id { return :absent(:replaced, history) }
    if history.was_holder { return :lost_it }
    if not history.is_worth_sending() { return :refused }
    match Conduct.objection(peer.id, content.size) {
      some(:full) => return :full
      some(:given_up) => return :refused
      none => {}
    }

    upload = if Network.store(peer.address, parcel) is :ok(ended) { ended } else { :broke_off }
    match upload {
      :full => {
        Conduct.note_full(peer.id, content.size)
        return :full
      }
      :unreadable => return :unreadable
      :held_back(limit) => return :held_back(limit)
      :accepted => Conduct.note_acceptance(peer.id)
      :refused | :put_off | :broke_off | :stalled | :out_of_time => {}
    }

    history.uploads.push(upload)
    if history.uploads.size == max_uploads {
      Conduct.note_last_try(peer.id, content.size, history.uploads)
    }
  }
}
