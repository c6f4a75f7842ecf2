// Tells whether a file has been written to, without reading it again.
import file_details
import io
import system { FileTime }
import unix

pub data Stamp {
  kind: system.FileKind,
  size: Int,
  device: Int,
  inode: Int,
  modified: FileTime,
  // Each write moves this, and unlike `modified` it can't be put back. A change of permissions,
  // owner or links moves it too.
  status_changed: FileTime,
}

pub fn Stamp.of(file: unix.Metadata) -> Stamp {
  Stamp {
    kind: file.kind,
    size: file.size,
    device: file.device,
    inode: file.inode,
    modified: file.modified,
    status_changed: file.changed,
  }
}

// Calls `use` with the file's stamp, and fails with `changed` if it's written to meanwhile.
pub fn while_unchanged<T: Owned>(file: io.File, use: fn(Stamp) -> T fails io.Error) -> T {
  file.fail_if_changed(() => {
    before = Stamp.of(file_details.metadata_of(file))
    outcome = use(before)

    // Removing the file moves its stamp too, but leaves its bytes for us to read.
    after = file_details.metadata_of(file)
    if Stamp.of(after) != before and after.links > 0 { fail file.error(:changed) }
    outcome
  })
}
