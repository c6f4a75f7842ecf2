import file_details
import system { FakeDisk }
import ./samples { Meddling }

with Fs, Disk, FileInfo, FileControl = FakeDisk.new()

fn fill_folder() {
  io.make_folders("held/deep")
  io.save("held/a", "abc")
  io.save("held/deep/.empty", "")
}

fn content_of(holding: Holding) -> Text {
  :file(parcel) = holding else panic("expected a file")
  "{parcel.content.key} {parcel.content.size}"
}

test "every file is found, and its key is its SHA-256" {
  fill_folder()
  inventory = take_stock("held")
  expect inventory.keys() == ["a", "deep/.empty"]
  expect content_of(inventory["a"])
    == "ba7816bf8f01cfea414140de5dae2223b00361a396177a9cb410ff61f20015ad 3"
  expect content_of(inventory["deep/.empty"])
    == "e3b0c44298fc1c149afbf4c8996fb92427ae41e4649b934ca495991b7852b855 0"
}

test "no file or folder is passed over for its name" {
  name = each(".hidden", "..twice", ".git", "_a", "~a", "a~", "#a#", "a.tmp", "-", " ", "a\nb", "é")
  io.make_folders("held/sub")
  path = each("{name}", "{name}/a", "sub/{name}", "sub/{name}/{name}/a")
  Fs.write_file("held/{path}", "abc")

  expect take_stock("held").keys() == [path]
  expect parcels_in(take_stock("held")).size == 1
}

test "a file of many pieces is hashed whole" {
  Fs.write_file("held/a", "a".repeat(1_000_000))
  expect content_of(take_stock("held")["a"])
    == "cdc76e5c9914fb9281a1c7e284d73e67f1809a48a497200e046d39ccc7112cd0 1000000"
}

test "links, and files and folders that can't be read, are listed but aren't parcels" {
  fill_folder()
  io.save("held/secret", "")
  file_details.chmod("held/secret", 0)
  file_details.chmod("held/deep", 0)
  file_details.make_symlink(each("a", "deep", "gone"), "held/link")

  inventory = take_stock("held")
  expect inventory.keys().sorted() == ["a", "deep", "link", "secret"]
  expect inventory["deep"] is :unreadable(_) and inventory["secret"] is :unreadable(_)
  expect inventory["link"] is :not_a_file
  expect parcels_in(inventory).size == 1
}

test "a missing folder isn't an empty one" {
  expect take_stock("held") fails io.Error { reason: :missing, .. }
}

test "new and changed files are marked, and removed ones stay listed" {
  fill_folder()
  io.save("held/same", "same")
  var inventory = take_stock("held")

  io.save("held/a", "abd")
  io.save("held/deep/new", "")
  io.remove("held/deep/.empty")
  mark_changes("held", edit inventory)

  expect inventory["a"] is :changed and inventory["deep/new"] is :changed
  expect inventory["same"] is :file(_) and inventory["deep/.empty"] is :file(_)
}

type Meddlings = List<Meddling> where it.size <= 3

test "whatever is done to a file, under any name, it's marked just if it was written to" (
  meddlings: Meddlings,
  is_by_other_name: Bool,
) {
  fill_folder()
  file_details.make_hard_link("held/a", "other")
  var inventory = take_stock("held")
  for meddling in meddlings {
    is_replaced = meddling is :writes(:by_replacing, _, _)
    meddling.apply(if is_by_other_name and not is_replaced { "other" } else { "held/a" })
  }

  mark_changes("held", edit inventory)
  expect (inventory["a"] is :changed) == meddlings.any(meddling => meddling is not :reads)
  expect inventory["deep/.empty"] is :file(_)
}

test "a hidden file that appears is marked as changed" {
  fill_folder()
  var inventory = take_stock("held")
  name = each(".late", ".cache/late", "deep/.late")
  Fs.write_file("held/{name}", "")
  mark_changes("held", edit inventory)
  expect inventory[name] is :changed
}

test "a folder that can't be read any more may hide new files" {
  fill_folder()
  var inventory = take_stock("held")
  file_details.chmod("held/deep", 0)
  mark_changes("held", edit inventory)
  expect inventory["deep"] is :unreadable(_)
}

test "whatever the disk does, no file is left out or given a wrong key" {
  fill_folder()
  before = take_stock("held")
  after = simulate(() => some(take_stock("held")) catch _ { none }) else return
  for name, holding in before {
    match after.get(name) {
      some(:file(parcel)) => expect content_of(:file(parcel)) == content_of(holding)
      some(_) => {}
      none => expect name == "deep/.empty" and after["deep"] is :unreadable(_)
    }
  }
}
