// Keeps all of a run's uploads together within --rate. They share one `Throttle`.
import semaphore { Semaphore }
import tasks
import ./limits { Rate }
import ./pace { Pace }

pub shared port Throttle = RateQueue { piece_size, admit, queue_up }

pub type RateQueue {
  started: MonotonicTime,
  pace: Pace?,
  waiting: Semaphore,  // The pieces that wait for the rate go in the order that they came.
}
  claim every method {
    @pace?.bytes_per_second == old @pace?.bytes_per_second and @started == old @started
  }

pub fn RateQueue.new(rate: Rate?) -> RateQueue {
  claim result.pace?.bytes_per_second == rate?.bytes

  RateQueue {
    started: Clock.monotonic(),
    pace: rate.map(given => Pace.new(given.bytes)),
    waiting: Semaphore.new(1),
  }
}

fn RateQueue.piece_size(self) -> Int? { (try @pace).piece_size() }

fn RateQueue.queue_up(edit self, request: semaphore.Request) -> semaphore.Response {
  @waiting.handle(request)
}

// Returns 0s if `size` bytes may go out now, or else how long to wait.
fn RateQueue.admit(edit self, size: Size, now: MonotonicTime) -> Duration {
  edit pace = @pace else return 0s
  1us * pace.admit(size, (now - @started).micros())
}

// Waits until the first of the `ready` bytes may go out, and returns how many may. It returns none
// if the upload is canceled meanwhile.
pub fn wait_for_rate(ready: Size) -> Size? {
  claim if result is some(size) {
    Throttle.piece_size() returned none or last Throttle.admit(size, _) returned 0s
  }

  size = min(ready, Throttle.piece_size() else return ready)
  semaphore.with_permit_from(
    request => Throttle.queue_up(request),
    () => {
      loop {
        wait = Throttle.admit(size, Clock.monotonic())
        if wait == 0s { return some(size) }
        if tasks.sleep(wait) is not :woke { return none }
      }
    },
  ) catch _ {
    none
  }
}
