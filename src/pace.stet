// Keeps the bytes that go out under a rate. It's told the time, in microseconds, and never waits.
import ./policy { Count }

const second = 1_000_000

// How far the bytes may run ahead of the rate. The promise allows a second, but this leaves room
// for a piece that's written a little after it was allowed.
const max_lead = second / 2

data Piece { at: Size, size: Size }

pub type Pace {
  pub readonly bytes_per_second: Count,
  paid_until: Int = 0,  // When a line of just this rate would have carried all the bytes so far.
  sent: ProofOnly<List<Piece>> = proof_only([]),
}
  claim every first in 0..@sent.size {
    bytes_in(@sent[first..]) * second <= @bytes_per_second * (@paid_until - @sent[first].at)
  }

spec fn bytes_in(pieces: [Piece]) -> Int { pieces.sum(piece => piece.size) }

pub fn Pace.new(bytes_per_second: Count) -> Pace { Pace { bytes_per_second } }

// Small pieces let uploads take turns often, so that no peer thinks that we've gone.
pub fn Pace.piece_size(self) -> Count { max(@bytes_per_second / 10, 1) }

// Lets `size` bytes go out now and returns 0, or else returns how long they have to wait.
pub fn Pace.admit(edit self, size: Size, now: Size) -> Int {
  require size <= @bytes_per_second
  claim @sent == if result == 0 { old @sent + [Piece { at: now, size }] } else { old @sent }
  claim result >= 0 and @bytes_per_second == old @bytes_per_second

  // In the t seconds since any piece went out, at most the rate times t + 1 bytes have.
  claim if result == 0 {
    every first in 0..@sent.size {
      bytes_in(@sent[first..]) * second <= @bytes_per_second * (now - @sent[first].at + second)
    }
  }

  // Nothing is kept waiting while the line is idle.
  claim if old @paid_until <= now { result == 0 }

  cost = (size * second).ceil_div(@bytes_per_second)
  paid_until = max(@paid_until, now) + cost
  wait = paid_until - now - max(cost, max_lead)
  if wait > 0 { return wait }

  // The line is never paid for more than a second ahead.
  prove @bytes_per_second * (paid_until - now) <= @bytes_per_second * second
  @paid_until = paid_until
  @sent = proof_only(@sent + [Piece { at: now, size }])
  prove every first in 0..@sent.size {
    bytes_in(@sent[first..]) * second <= @bytes_per_second * (@paid_until - @sent[first].at)
  }

  0
}
