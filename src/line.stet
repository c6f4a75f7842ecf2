// Decides when an upload may start, in a run with limits.
//
// Files are worked on side by side, and a large one's peer may answer sooner than a small one's. So
// each file stands in a line from when its work begins until its first upload starts, and that
// upload waits for the files ahead. A file that never joined waits for no place in it.
import tasks
import ./id { Id }
import ./meter { Meter }
import ./network { Upload }
import ./tally { Content }

// Only the three functions below use this.
pub shared port Line = WaitingFiles { join, leave, has_others_ahead, changes }

pub type WaitingFiles {
  keys: Set<Id> = Set(),  // in the order that they joined
  changed: tasks.Notify,  // A file has left the line, or an upload has ended.
}

pub fn WaitingFiles.new() -> WaitingFiles { WaitingFiles { changed: tasks.Notify.new() } }

fn WaitingFiles.join(edit self, key: Id) { @keys.add(key) }

fn WaitingFiles.leave(edit self, key: Id) {
  if not @keys.has(key) { return }
  @keys.retain(other => other != key)
  @changed.wake_all()
}

fn WaitingFiles.has_others_ahead(self, key: Id) -> Bool {
  @keys.position(key) is some(at) and at > 0
}

fn WaitingFiles.changes(self) -> tasks.Notify { @changed }

// Keeps the file's place while `work` runs, and gives it up if that ends with no upload.
pub fn hold_place(key: Id, work: fn()) {
  Line.join(key)
  work()
  Line.leave(key)
}

// Waits for the files ahead, and for uploads under way that would leave this one too little time.
pub fn wait_for_turn(content: Content) {
  _ = Line.changes().wait_until(() => {
    not Line.has_others_ahead(content.key)
      and not Meter.would_crowd_others(content.size, Clock.monotonic())
  })
}

// Takes the file's turn, and makes one upload if the limits allow it. The file leaves the line just
// as it's charged. Any sooner, and the next one could be charged first.
pub fn take_turn(content: Content, send: fn() -> Upload) -> Upload {
  Line.leave(content.key)
  ended = meter.upload(content, send)
  if ended is not :held_back(_) { Line.changes().wake_all() }
  ended
}
