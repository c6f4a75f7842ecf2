import system { FakeDisk }

with Fs, Disk, FileInfo, FileControl = FakeDisk.new()

fn fill_folder() {
  io.make_folders("held/deep")
  io.save("held/a", "abc")
  io.save("held/deep/.empty", "")
}

fn content_of(holding: Holding) -> Text {
  :file(parcel) = holding else panic("expected a file")
  "{parcel.content.key} {parcel.content.size}"
}

test "every file is found, and its key is its SHA-256" {
  fill_folder()
  inventory = take_stock("held")
  expect inventory.keys() == ["a", "deep/.empty"]
  expect content_of(inventory["a"])
    == "ba7816bf8f01cfea414140de5dae2223b00361a396177a9cb410ff61f20015ad 3"
  expect content_of(inventory["deep/.empty"])
    == "e3b0c44298fc1c149afbf4c8996fb92427ae41e4649b934ca495991b7852b855 0"
}

test "a missing folder isn't an empty one" {
  expect take_stock("held") fails io.Error { reason: :missing, .. }
}

test "new and changed files are marked, and removed ones stay listed" {
  fill_folder()
  io.save("held/same", "same")
  var inventory = take_stock("held")

  io.save("held/a", "abd")
  io.save("held/deep/new", "")
  io.remove("held/deep/.empty")
  mark_changes("held", edit inventory)

  expect inventory["a"] is :changed and inventory["deep/new"] is :changed
  expect inventory["same"] is :file(_) and inventory["deep/.empty"] is :file(_)
}

test "whatever the disk does, no file is left out or given a wrong key" {
  fill_folder()
  before = take_stock("held")
  after = simulate(() => some(take_stock("held")) catch _ { none }) else return
  for name, holding in before {
    match after.get(name) {
      some(:file(parcel)) => expect content_of(:file(parcel)) == content_of(holding)
      some(_) => {}
      none => expect name == "deep/.empty" and after["deep"] is :unreadable(_)
    }
  }
}
