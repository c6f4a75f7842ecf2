// Keeps all of a run's uploads within the user's limits. They share one `Meter`.
import tasks
import ./limits { Limit, Limits }
import ./network { Upload }
import ./tally { Content }

pub shared port Meter = Ledger { charge, finish, bytes_charged, time_left, would_crowd_others }

pub type Ledger {
  limits: Limits,
  started: MonotonicTime,
  charged: Int = 0,
  under_way: Int = 0,  // The part of that which is for uploads that haven't ended.
}
  claim if @limits.max_upload is some(most) { @charged <= most.bytes }
  claim every method {
    @limits == old @limits and @started == old @started and @charged >= old @charged
  }

// The time for --stop-after counts from now.
pub fn Ledger.new(limits: Limits) -> Ledger {
  claim result.limits == limits and result.charged == 0

  Ledger { limits, started: Clock.monotonic() }
}

fn Ledger.bytes_charged(self) -> Int { @charged }

// Uploads share the rate, so several that each have time enough could all be broken off.
fn Ledger.would_crowd_others(self, size: Size, now: MonotonicTime) -> Bool {
  @refusal(size, now) is none and not @has_time_for(@under_way + size, now)
}

// Charges for an upload that starts now, or else returns the limit that forbids it.
fn Ledger.charge(edit self, content: Content, now: MonotonicTime) -> Limit? {
  claim @charged == old @charged + if result is none { content.size } else { 0 }

  // An upload starts just if it fits in both limits. If it fits in neither, --max-upload is named.
  claim (result == :max_upload)
    == (@limits.max_upload is some(most) and old @charged + content.size > most.bytes)
  claim if result != :max_upload and now >= @started {
    (result == :stop_after) == is_too_late(@limits, content.size, (now - @started).micros())
  }

  refusal = @refusal(content.size, now)
  if refusal is none {
    @charged += content.size
    @under_way += content.size
  }

  refusal
}

spec fn is_too_late(limits: Limits, size: Int, elapsed_micros: Int) -> Bool {
  limits.stop_after is some(time)
    and (elapsed_micros >= time.micros()
      or limits.rate is some(rate)
        and size * 1_000_000 > rate.bytes * (time.micros() - elapsed_micros))
}

fn Ledger.finish(edit self, content: Content) { @under_way -= content.size }

fn Ledger.refusal(self, size: Size, now: MonotonicTime) -> Limit? {
  if @limits.max_upload is some(most) and size > most.bytes - @charged { return :max_upload }
  if not @has_time_for(size, now) { return :stop_after }
  none
}

fn Ledger.has_time_for(self, bytes: Int, now: MonotonicTime) -> Bool {
  left = @time_left(now) else return true
  if left <= 0s { return false }
  rate = @limits.rate else return true
  i128(bytes) * 1s.micros() <= i128(rate.bytes) * left.micros()
}

fn Ledger.time_left(self, now: MonotonicTime) -> Duration? {
  (try @limits.stop_after) - (now - @started)
}

// Makes one upload by calling `send`, if the limits allow it.
pub fn upload(content: Content, send: fn() -> Upload) -> Upload {
  if Meter.charge(content, Clock.monotonic()) is some(limit) { return :held_back(limit) }
  ended = send_in_time(send)
  Meter.finish(content)
  ended
}

// Cancels the upload at --stop-after.
fn send_in_time(send: fn() -> Upload) -> Upload {
  if time_left() is none { return send() }

  // This isn't a deadline, since the client gives up on a write a little ahead of one.
  ended = tasks.cancel_when(
    () => send(),
    () => {
      while time_left() is some(left) and left > 0s and tasks.sleep(left) is :woke {}
    },
  )

  is_late = time_left() is some(left) and left <= 0s
  if is_late and ended is :put_off | :broke_off | :stalled { :out_of_time } else { ended }
}

fn time_left() -> Duration? { Meter.time_left(Clock.monotonic()) }
