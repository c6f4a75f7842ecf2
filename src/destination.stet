// Checks and saves the file that --record names. No other code writes a file.
import file_details
import io
import unix { FileInfo }

pub type Problem = inside_folder | failed(io.Error)

pub Problem is Shown {
  fn text(self) -> LogLine {
    match self {
      :inside_folder => "must be outside the folder that's handed over"
      :failed(e) => "{e}"
    }
  }
}

// Fails unless `file` is a place for the record of `folder`. It changes nothing.
pub fn check(file: Path, folder: Path) {
  is_inside = io.is_within(find_target(file), folder) catch e { fail Problem.failed(e) }

  // There it would replace one of our own files, or else be a new one that has no copies.
  if is_inside { fail Problem.inside_folder }
}

// Replaces the whole file at once. Links may have changed during the run, so it's checked again.
pub fn save(file: Path, folder: Path, record: Str) {
  claim if succeeds { io.save returned _ }
  claim io.save.calls.size <= 1
  claim before io.save(saved, bytes, _) { saved == file and bytes == record.bytes }

  // Our own files aren't touched, even through a link.
  claim before io.save(_, _, _) {
    last file_details.resolve_link(file) returned target
      and last io.is_within(target, folder) returned false
  }

  check(file, folder)
  io.save(file, record) catch e { fail Problem.failed(e) }
}

// Returns the file that a save would replace or create, unless that's a folder or has no folder.
fn find_target(file: Path) -> Path {
  if io.stat(file)?.kind is some(:folder) { fail io.error(file, :is_folder) }

  // The limits only list the file, so its folder can't be looked up by name.
  if FileInfo.open_parent(file, :read) is :failed(reason) { fail io.error(file, reason) }

  // A save follows a link, even one to a file that doesn't exist yet.
  target = file_details.resolve_link(file)
  spelling: Text = "{target}"
  if spelling.ends_with("/") { fail io.error(file, :missing) }  // That names a folder too.
  target
}
