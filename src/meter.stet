// Charges each upload against the user's limits. All of a run's uploads share one `Meter`.
import ./deadline { Deadline }
import ./limits { ByteCount, Limit, Limits }
import ./network { Upload }
import ./tally { Content }

pub shared port Meter = Ledger { charge, finish, bytes_charged, would_crowd_others, deadline }

pub type Ledger {
  max_upload: ByteCount?,
  ends: Deadline,
  charged: Int = 0,
  under_way: Int = 0,  // The part of that which is for uploads that haven't ended.
}
  claim if @max_upload is some(most) { @charged <= most.bytes }
  claim every method {
    @max_upload == old @max_upload and @ends == old @ends and @charged >= old @charged
  }

// The time for --stop-after counts from now.
pub fn Ledger.new(limits: Limits) -> Ledger {
  claim result.max_upload == limits.max_upload and result.charged == 0
  claim result.ends.stop_after == limits.stop_after and result.ends.rate == limits.rate

  Ledger { max_upload: limits.max_upload, ends: Deadline.new(limits) }
}

fn Ledger.bytes_charged(self) -> Int { @charged }

fn Ledger.deadline(self) -> Deadline { @ends }

// Uploads share the rate, so several that each have time enough could all be broken off.
fn Ledger.would_crowd_others(self, size: Size, now: MonotonicTime) -> Bool {
  @refusal(size, now) is none and not @ends.has_time_for(@under_way + size, now)
}

// Charges for an upload that starts now, or else returns the limit that forbids it.
fn Ledger.charge(edit self, content: Content, now: MonotonicTime) -> Limit? {
  claim @charged == old @charged + if result is none { content.size } else { 0 }

  // An upload starts just if it fits in both limits. If it fits in neither, --max-upload is named.
  claim (result == :max_upload)
    == (@max_upload is some(most) and old @charged + content.size > most.bytes)
  claim if result != :max_upload and now >= @ends.started {
    (result == :stop_after) == is_too_late(@ends, content.size, (now - @ends.started).micros())
  }

  refusal = @refusal(content.size, now)
  if refusal is none {
    @charged += content.size
    @under_way += content.size
  }

  refusal
}

spec fn is_too_late(deadline: Deadline, size: Int, elapsed_micros: Int) -> Bool {
  deadline.stop_after is some(time)
    and (elapsed_micros >= time.micros()
      or deadline.rate is some(rate)
        and size * 1_000_000 > rate.bytes * (time.micros() - elapsed_micros))
}

fn Ledger.finish(edit self, content: Content) { @under_way -= content.size }

fn Ledger.refusal(self, size: Size, now: MonotonicTime) -> Limit? {
  if @max_upload is some(most) and size > most.bytes - @charged { return :max_upload }
  if not @ends.has_time_for(size, now) { return :stop_after }
  none
}

// Makes one upload by calling `send`, if the limits allow it.
pub fn upload(content: Content, send: fn() -> Upload) -> Upload {
  if Meter.charge(content, Clock.monotonic()) is some(limit) { return :held_back(limit) }
  ended = Meter.deadline().send_in_time(send)
  Meter.finish(content)
  ended
}
