// Finds out what the leaving peer holds.
import cores
import file_details
import io
import sha256
import system
import tasks
import ./id { Id }
import ./network { Parcel }
import ./stamp { Stamp, while_unchanged }
import ./tally { Content }

// What can't be handed over is listed too, since leaving would take it away all the same.
pub type Holding = file(Parcel) | not_a_file | unreadable(Text) | changed

// Each holding, by its path below the folder.
pub type Inventory = Map<Text, Holding>

// Hashes every file in the folder and below it. It only fails if the folder itself can't be read.
pub fn take_stock(folder: Path) -> Inventory {
  // Whatever the walk found is listed, whatever its name.
  claim if succeeds {
    any io.walk(walked, _, _) returned found {
      walked == folder
        and every entry in found { entry.stat.kind is :folder or result.has(entry.name) }
    }
  }

  var inventory = Map<Text, Holding>()
  entries = list_entries(folder, edit inventory)
  holdings = cores.map(entries, entry => examine(entry))
  for i, entry in entries { inventory[entry.name] = holdings[i] }
  inventory
}

// The peer may still be running, so this marks whatever has appeared or changed since. What has
// gone stays listed, or a disk that was unmounted meanwhile would look safe to switch off.
pub fn mark_changes(folder: Path, edit inventory: Inventory) {
  // Nothing leaves the list, and nothing on it becomes a file that could be called safe.
  claim every name, _ in old inventory { inventory.has(name) }
  claim every name, holding in inventory {
    if holding is :file(_) {
      (old inventory).has(name) and identical((old inventory)[name], holding)
    }
  }

  // Whatever is there now is listed, and only counts as a file if it's just as it was when hashed.
  claim if succeeds {
    any io.walk(walked, _, _) returned found {
      walked == folder
        and every entry in found { entry.stat.kind is :folder or accounts_for(inventory, entry) }
    }
  }

  entries = list_entries(folder, edit inventory)
  for at, entry in entries {
    invariant every done in entries[..at] { accounts_for(inventory, done) }

    change: Holding? = match inventory.get(entry.name) {
      some(:file(parcel)) => find_change(entry.path, parcel.stamp)
      some(:not_a_file | :unreadable(_) | :changed) => none
      none => :changed
    }

    if change is some(holding) { inventory[entry.name] = holding }
  }
}

// Returns none if the file is as it was. The walk's own details don't show every write.
fn find_change(path: Path, hashed: Stamp) -> Holding? {
  now = file_details.metadata(path, follow: false) catch e { return :unreadable("{e.reason}") }
  if now is some(file) and Stamp.of(file) == hashed { none } else { :changed }
}

spec fn accounts_for(inventory: Inventory, entry: io.WalkEntry) -> Bool {
  inventory.get(entry.name) is some(holding)
    and if holding is :file(parcel) { is_seen_unchanged(entry.path, parcel.stamp) }
}

spec fn is_seen_unchanged(path: Path, hashed: Stamp) -> Bool {
  any file_details.metadata(looked_at, _) returned found {
    looked_at == path
      and found is some(now)
      and now.kind == hashed.kind
      and now.size == hashed.size
      and now.device == hashed.device
      and now.inode == hashed.inode
      and now.modified == hashed.modified
      and now.changed == hashed.status_changed
  }
}

pub fn parcels_in(inventory: Inventory) -> List<Parcel> {
  claim every _, holding in inventory {
    if holding is :file(parcel) {
      any listed in result { identical(listed, parcel) }
    }
  }

  inventory.values().filter_map(holding => if holding is :file(parcel) { parcel } else { none })
}

// Returns everything but folders, and adds the folders that can't be read to the inventory.
fn list_entries(folder: Path, edit inventory: Inventory) -> List<io.WalkEntry> {
  entries = io.walk(folder, _ => true, (name, e) => inventory[name] = :unreadable("{e.reason}"))
  entries.filter(entry => entry.stat.kind is not :folder)
}

fn examine(entry: io.WalkEntry) -> Holding {
  if entry.stat.kind is not :file { return :not_a_file }
  parcel = hash_file(entry.path) catch e {
    return if e.reason is :changed { :changed } else { :unreadable("{e.reason}") }
  }

  :file(parcel)
}

fn hash_file(path: Path) -> Parcel {
  file = io.open(path)
  while_unchanged(file, stamp => {
    var hash = sha256.Sha256.new()
    file.read_with(chunk => {
      hash.add(chunk)
      _ = tasks.yield_now()  // A large file mustn't hold up the progress lines.
    })

    key = Id.from_bytes(hash.digest()) else panic("a SHA-256 has 32 bytes")
    Parcel { content: Content { key, size: hash.size() }, path, stamp }
  })
}
