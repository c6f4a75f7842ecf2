// The time at which --stop-after ends the uploads.
import tasks
import ./limits { Limits, Rate }
import ./network { Upload }

pub type Deadline {
  pub readonly started: MonotonicTime,
  pub readonly stop_after: Duration?,
  pub readonly rate: Rate?,  // This says how long an upload would take.
}

// The time counts from now.
pub fn Deadline.new(limits: Limits) -> Deadline {
  claim result.stop_after == limits.stop_after and result.rate == limits.rate

  Deadline { started: Clock.monotonic(), stop_after: limits.stop_after, rate: limits.rate }
}

pub fn Deadline.has_time_for(self, bytes: Int, now: MonotonicTime) -> Bool {
  left = @time_left(now) else return true
  if left <= 0s { return false }
  rate = @rate else return true
  i128(bytes) * 1s.micros() <= i128(rate.bytes) * left.micros()
}

// Makes one upload by calling `send`, and breaks it off when the time is up.
pub fn Deadline.send_in_time(self, send: fn() -> Upload) -> Upload {
  if @stop_after is none { return send() }

  // The task is given no deadline, since the client gives up on a write a little ahead of one.
  ended = tasks.cancel_when(() => send(), () => @wait_for_end())
  is_late = @time_left(Clock.monotonic()) is some(left) and left <= 0s
  if is_late and ended is :put_off | :broke_off | :stalled { :out_of_time } else { ended }
}

// Returns once the time is up, or it's canceled.
fn Deadline.wait_for_end(self) {
  while @time_left(Clock.monotonic()) is some(left) and left > 0s and tasks.sleep(left) is :woke {}
}

fn Deadline.time_left(self, now: MonotonicTime) -> Duration? {
  (try @stop_after) - (now - @started)
}
