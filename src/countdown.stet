// A time limit that can be paused.
import tasks

pub shared port Countdown = Timer { time_left, pause, resume }

pub type Timer { ends: MonotonicTime, paused_at: MonotonicTime? = none }

pub fn Timer.new(limit: Duration) -> Timer { Timer { ends: Clock.monotonic() + limit } }

fn Timer.time_left(self) -> Duration { @ends - (@paused_at else Clock.monotonic()) }

fn Timer.pause(edit self) { @paused_at = Clock.monotonic() }

fn Timer.resume(edit self) {
  if @paused_at.take() is some(since) { @ends += Clock.monotonic() - since }
}

pub fn has_run_out() -> Bool { Countdown.time_left() <= 0s }

// Returns once the time has run out, or it's canceled.
pub fn wait_for_end() {
  while not has_run_out() and tasks.sleep(Countdown.time_left()) is :woke {}
}
