// Gets one peer to hold one file.
import ./contact { Contact }
import ./directory { Known }
import ./limits { Limit }
import ./meter
import ./network { Network, Parcel, Upload }
import ./questions
import ./tally { Receipt }

const max_uploads = 3

pub type Response =
  | had_it(Receipt)
  | took_it(Receipt)
  | full
  | refused
  | silent
  | unreadable
  | held_back(Limit)
  | leaving  // It's a leaver, under another identifier or at another address.
  | lost_it  // It confirmed the file, but no longer had it at the end.

// Sends the file only if the peer lacks it. Whatever an upload seemed to do, the peer is asked
// again afterward, and only that answer counts.
pub fn offer(peer: Contact, parcel: Parcel) -> Response {
  claim Network.store.calls.size <= 3
  claim if result is :had_it(receipt) | :took_it(receipt) {
    questions.ask_holds(peer.address, parcel.content.key) returned some(receipt)
  }

  // A file only goes to this peer, once it has answered as itself and isn't known to be leaving.
  claim before Network.store(address, _) {
    address == peer.address
      and last Known.is_leaving(peer) returned false
      and last questions.ask_holds(peer.address, _) returned some(receipt)
      and receipt.id == peer.id
  }

  content = parcel.content
  var uploads = 0
  var last_upload: Upload? = none
  loop {
    answer = questions.ask_holds(peer.address, content.key)
    has_it = answer is some(given) and given.confirms(peer, content)
    if not has_it and last_upload is some(:out_of_time) { return :held_back(:stop_after) }
    receipt = answer else return :silent

    // Others may find out meanwhile that the peer is leaving or full, so the wait comes first.
    if not has_it { meter.wait_for_turn(content) }
    if Known.is_leaving(peer) { return :leaving }
    if has_it {
      return if uploads == 0 { :had_it(receipt) } else { :took_it(receipt) }
    }

    is_worth_sending = last_upload is none | some(:broke_off | :stalled) and uploads < max_uploads
    if receipt.id != peer.id or not is_worth_sending { return :refused }
    if not Known.may_have_room(peer, content.size) { return :full }
    if Known.would_stall(peer, content.size) { return :refused }

    upload = if Network.store(peer.address, parcel) is :ok(ended) { ended } else { :broke_off }
    match upload {
      :full => {
        Known.note_full(peer, content.size)
        return :full
      }
      :unreadable => return :unreadable
      :held_back(limit) => return :held_back(limit)
      :accepted | :refused | :broke_off | :stalled | :out_of_time => last_upload = upload
    }

    uploads += 1
    if upload is :stalled and uploads == max_uploads { Known.note_stall(peer, content.size) }
  }
}
