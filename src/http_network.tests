import system { FakeDisk }
import ./inventory
import ./samples { address_of, id_of, peer }

with Fs, Disk, FileInfo, FileControl = FakeDisk.new()
with web.Http = web.FakeHttp {}, Network = HttpNetwork { allowed: [], timeout: 5s }

fn mention(number: Int) -> Text {
  "\{\"id\":\"{id_of(number)}\",\"url\":\"http://peer{number}.example\"}"
}

fn reply_naming(mentions: [Text]) {
  web.Http.replies.push(web.reply(200, "\{\"id\":\"{id_of(1)}\",\"peers\":[{mentions.join(",")}]}"))
}

test "a referral is read, without its bad entries or more than were asked for" {
  reply_naming([
    mention(2),
    `{"id":"12","url":"http://a.example"}`,
    mention(3).replace("example", "example/admin"),
    mention(4),
    mention(5),
  ])
  expect Network.nearest(address_of(1), id_of(0), 4)
    == :ok(Referral { id: id_of(1), contacts: [peer(2), peer(4)] })
  expect web.Http.sent[0].url == "http://peer1.example:80/nearest/{id_of(0)}?count=4"
}

test "a receipt has a size only if the peer has the file" {
  (written, size) = each(("3", some(3)), ("null", none))
  web.Http.replies.push(
    web.reply(200, "\{\"id\":\"{id_of(1)}\",\"key\":\"{id_of(0)}\",\"size\":{written}}")
  )
  expect Network.holds(address_of(1), id_of(0)) is :ok(some(receipt)) and receipt.size == size
}

test "an error or nonsense is no answer" {
  good = "\{\"id\":\"{id_of(1)}\",\"key\":\"{id_of(0)}\",\"size\":3}"
  reply = each(
    web.reply(500, good),
    web.reply(200, "<html>"),
    web.reply(200, "\{}"),
    web.reply(200, good.replace(":3", ":-3")),
    :timed_out,
  )
  web.Http.replies.push(reply)
  expect Network.holds(address_of(1), id_of(0)) == :ok(none)
}

fn saved_parcel() -> Parcel {
  io.make_folders("held")
  io.save("held/a", "abc")
  :file(parcel) = inventory.take_stock("held")["a"] else panic("it was just saved")
  parcel
}

test "an upload's status says how it went" {
  (status, upload) = each(
    (u16(201), Upload.accepted),
    (507, :full),
    (413, :full),
    (400, :refused),
    (301, :refused),
    (503, :broke_off),
  )
  parcel = saved_parcel()
  web.Http.replies.push(web.reply(status))
  expect Network.store(address_of(1), parcel) == :ok(upload)
}

test "a file that has changed or gone isn't sent" {
  parcel = saved_parcel()
  if each(true, false) { io.save("held/a", "abd") } else { io.remove("held/a") }
  expect Network.store(address_of(1), parcel) == :ok(:unreadable)
  expect web.Http.sent.is_empty()
}
