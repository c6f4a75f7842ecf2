// Tells the user, on standard error, what a long run is doing.
import system
import tasks

const interval = 10s

// `step` follows the count of files. It's empty in a run that takes each file in a single step.
pub type Stage = reading | greeting | placing(done: Int, total: Int, step: Text) | checking

pub shared port Progress = Tracker { begin, count_file, stage }

default Progress = Tracker.new()

pub type Tracker { current: Stage = :reading }

pub fn Tracker.new() -> Tracker { Tracker {} }

fn Tracker.begin(edit self, stage: Stage) { @current = stage }

fn Tracker.count_file(edit self) {
  if @current is :placing(done, total, step) { @current = :placing(done + 1, total, step) }
}

fn Tracker.stage(self) -> Stage { @current }

// Goes on until it's canceled.
pub fn keep_telling() {
  while tasks.sleep(interval) is :woke {
    match Progress.stage() {
      :reading => Log.line("hand-over: reading the folder")
      :greeting => Log.line("hand-over: calling the first peers")
      :placing(done, total, step) =>
        Log.line("hand-over: {done} of {total} files done{system.unquoted_line(step)}")
      :checking => Log.line("hand-over: making the last checks")
    }
  }
}
