type Rate = Int where 1 <= it <= 5000
type Pause = Int where 0 <= it <= 2_000_000

test "however pieces and pauses come, no stretch of time has too many bytes" (
  rate: Rate,
  pieces: List<(u16, Pause?)>,
) {
  var pace = Pace.new(rate), now: Size = 0, sent = List<(Int, Int)>()
  for (drawn, pause) in pieces {
    size = drawn % (rate + 1)
    now += pause else 0
    wait = pace.admit(size, now)
    if wait > 0 {
      now += wait
      expect pace.admit(size, now) == 0
    }

    sent.push((now, size))
    for first, (since, _) in sent {
      expect sent[first..].sum(((_, bytes)) => bytes) * second <= rate * (now - since + second)
    }
  }
}

test "the whole rate is used, however low or high it is" {
  rate = each(1, 3, 200, 1 << 20, 10 << 30)
  var pace = Pace.new(rate), now: Size = 0, sent = 0
  size = pace.piece_size()
  while now <= 10 * second {
    wait = pace.admit(size, now)
    if wait == 0 { sent += size } else { now += wait }
  }

  expect 10 * rate <= sent <= 11 * rate
}
