import tasks
import ./samples { id_of }
import ./throttle { RateQueue, Throttle, wait_for_rate }

fn file_of(size: Size) -> Content { Content { key: id_of(0), size } }

test "an upload is refused by the first limit that it breaks, to the byte and the microsecond" {
  (size, elapsed, refusal) = each<(Size, Duration, Limit?)>(
    (1000, 0s, none),
    (1001, 0s, :max_upload),
    (1001, 1h, :max_upload),
    (500, 5s, none),
    (501, 5s, :stop_after),
    (500, 5s + 1us, :stop_after),
    (0, 10s - 1us, none),
    (0, 10s, :stop_after),
  )
  var ledger = Ledger.new(Limits {
    max_upload: ByteCount { bytes: 1000 },
    rate: ByteCount { bytes: 100 },
    stop_after: 10s,
  })

  expect ledger.charge(file_of(size), ledger.deadline().started + elapsed) == refusal
  expect ledger.bytes_charged() == if refusal is none { size } else { 0 }
}

test "the largest limits hold nothing back" {
  most = ByteCount { bytes: Int.max_value() }
  with Meter = Ledger.new(Limits { max_upload: most, rate: most, stop_after: forever }),
      Throttle = RateQueue.new(most) {
    expect upload(file_of(Size.largest()), () => :accepted) == :accepted
    expect wait_for_rate(1 << 20) == 1 << 20
  }
}

test "uploads that run at once stay within all three limits together" (sizes: List<u8>, most: u16) {
  limits = Limits {
    max_upload: ByteCount { bytes: most },
    rate: ByteCount { bytes: 100 },
    stop_after: 5s,
  }

  start = Clock.monotonic()
  with Meter = Ledger.new(limits), Throttle = RateQueue.new(limits.rate) {
    pieces = tasks.map(sizes, size => send_pieces(size, start)).flat_map(sent => sent)
    expect pieces.sum(((_, size)) => size) <= Meter.bytes_charged() <= most
    for (from, _) in pieces {
      for (to, _) in pieces.filter(((at, _)) => at >= from) {
        bytes = pieces.sum(((at, size)) => if from <= at <= to { size } else { 0 })
        expect bytes * 1s.micros() <= 100 * (to - from + 1s).micros()
      }
    }
  }
}

// Returns when each piece went out, and its size.
fn send_pieces(size: Size, start: MonotonicTime) -> List<(Duration, Int)> {
  var pieces = List<(Duration, Int)>(), left = size
  _ = upload(file_of(size), () => {
    expect Clock.monotonic() - start < 5s
    while left > 0 {
      piece = wait_for_rate(left) else return :broke_off
      pieces.push((Clock.monotonic() - start, piece))
      left -= piece
    }

    :accepted
  })

  pieces
}
