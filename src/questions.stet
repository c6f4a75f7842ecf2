// Puts questions to peers, tries again if they don't answer, and notes what was learned.
import tasks
import ./contact { Address, Contact }
import ./directory { Known, Standing }
import ./id { Id }
import ./lookup { Referral }
import ./network { Network }
import ./tally { Receipt }

const first_pause = 200ms

// Routing tables are full of dead peers, so a stranger gets little patience. A peer that has
// answered gets more, or over thousands of files a lossy link would silence every one of them.
const attempts_if_new = 2
pub const attempts_if_met = 5

type Attempts = Int where it >= 1

table max_attempts(standing: Standing) -> Int {
  :untried  => attempts_if_new
  :alive(_) => attempts_if_met
  :silent   => 0
}

// Other tasks may change the limit between tries.
fn keep_trying<T: Owned>(limit: fn() -> Int, ask: fn() -> T?) -> T? {
  var attempts = 0, pause = first_pause
  while attempts < limit() {
    if attempts > 0 {
      _ = tasks.sleep(pause)
      pause = pause * 2
    }

    if ask() is some(answer) { return answer }
    attempts += 1
  }

  none
}

// Once an address has been given up on, no other file waits for it.
fn with_patience<T: Owned>(address: Address, ask: fn() -> T?) -> T? {
  answer = keep_trying(() => max_attempts(Known.standing(address)), ask)
  if answer is none { Known.note_silence(address) }
  answer
}

// Asks who is at an address, whatever the directory says of it, and notes nothing. Any key would
// do.
pub fn ask_identity(address: Address, attempts: Attempts = attempts_if_new) -> Id? {
  claim Network.nearest(address, _, _) called

  // No answer is passed over.
  claim if result is none {
    every Network.nearest(_, _, _) returned answer { answer is not :ok(some(_)) }
  }

  claim if result is some(id) {
    any Network.nearest(asked, _, _) returned answer {
      asked == address and answer is :ok(some(referral)) and referral.id == id
    }
  }

  referral = try keep_trying(
    () => attempts,
    () => {
      if Network.nearest(address, Id { words: [0; 4] }, 1) is :ok(answer) { answer } else { none }
    },
  )

  referral.id
}

pub fn ask_nearest(address: Address, key: Id, count: Size) -> Referral? {
  claim Network.nearest.calls.size <= 5

  // The answer is one that came from this address, and only its speaker becomes alive.
  claim if result is some(referral) {
    Network.nearest(address, key, count) returned :ok(some(referral))
  }

  claim before Known.note_answer(speaker) {
    any Network.nearest(asked, _, _) returned answer {
      asked == speaker.address and answer is :ok(some(referral)) and referral.id == speaker.id
    }
  }

  // Whoever answered is noted as being at that address now. If nobody did, it's noted as silent.
  claim match result {
    some(referral) => Known.note_answer(Contact { id: referral.id, address }) called
    none => Known.note_silence(address) called
  }

  referral = try with_patience(address, () => {
    if Network.nearest(address, key, count) is :ok(answer) { answer } else { none }
  })

  Known.note_answer(Contact { id: referral.id, address })
  Known.note_mentions(referral.contacts)
  referral
}

pub fn ask_holds(address: Address, key: Id) -> Receipt? {
  claim Network.holds.calls.size <= 5

  // The receipt is one that came from this address, and only its speaker becomes alive.
  claim if result is some(receipt) { Network.holds(address, key) returned :ok(some(receipt)) }
  claim before Known.note_answer(speaker) {
    any Network.holds(asked, _) returned answer {
      asked == speaker.address and answer is :ok(some(receipt)) and receipt.id == speaker.id
    }
  }

  receipt = try with_patience(address, () => {
    if Network.holds(address, key) is :ok(answer) { answer } else { none }
  })

  Known.note_answer(Contact { id: receipt.id, address })
  receipt
}
