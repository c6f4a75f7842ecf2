import sim
import system { FakeDisk }
import tasks
import ./inventory
import ./limits { ByteCount, Limits }
import ./line { Line, WaitingFiles }
import ./meter { Ledger, Meter }
import ./samples { Meddling, address_of, id_of, peer }
import ./throttle { RateQueue, Throttle }

with Fs, Disk, FileInfo, FileControl = FakeDisk.new()
with Meter = Ledger.new(Limits {}), Line = WaitingFiles.new(), Throttle = RateQueue.new(none)
with web.Http = web.FakeHttp {}, Network = HttpNetwork { allowed: [], timeout: 5s }

fn mention(number: Int) -> Text {
  "\{\"id\":\"{id_of(number)}\",\"url\":\"http://peer{number}.example\"}"
}

fn answer_naming(mentions: [Text]) -> web.SendResult {
  web.reply(200, "\{\"id\":\"{id_of(1)}\",\"peers\":[{mentions.join(",")}]}")
}

fn reply_naming(mentions: [Text]) { web.Http.replies.push(answer_naming(mentions)) }

// A peer that gives as many of its entries as it's asked for. They're listed nearest first, and it
// sends them the other way round, since the protocol promises no order.
data RoutingTable { entries: List<Text> }

RoutingTable is web.Http {
  fn send_public(
    self,
    url: Href,
    _also: [Url],
    _via: web.Route,
    _request: web.Request,
  ) -> web.Http.send_public {
    count = (url.text().cut('=').1 else "").to_int() else panic("the URL ends with a count")
    :ok(answer_naming(@entries.first_items(count).reversed()))
  }

  forward send, send_listed, count_try, new_call, read, write, finish, close
  forward socket_headers, accept_socket, run_socket, receive, send_message, unsent_bytes
  forward wait_until_sent, close_socket, wait_to_retry
}

test "a referral is read, without its bad entries or more than were asked for" {
  entries: List<Text> = [
    mention(2),
    `{"id":"12","url":"http://a.example"}`,
    mention(3).replace("example", "example/admin"),
    mention(4),
    mention(5),
  ]
  for _ in 0..2 { reply_naming(entries) }
  expect Network.nearest(address_of(1), id_of(0), 2)
    == :ok(Referral { id: id_of(1), contacts: [peer(2), peer(4)] })
  expect web.Http.sent[0].url == "http://peer1.example:80/nearest/{id_of(0)}?count=2"
}

test "a peer with endless bad entries is only asked for so many, and has still answered" {
  for _ in 0..5 { reply_naming(List.filled_by(6000, _ => "null")) }
  expect Network.nearest(address_of(1), id_of(0), 20)
    == :ok(Referral { id: id_of(1), contacts: [] })
  expect web.Http.sent.size == 5
}

test "an entry of the wrong shape is skipped, and doesn't make its peer silent" {
  entry = each(
    "null",
    "12",
    "[]",
    "\{}",
    "\{\"id\":\"{id_of(3)}\"}",
    "\{\"id\":\"{id_of(3)}\",\"url\":null}",
    `{"id":3,"url":"http://peer3.example"}`,
  )
  reply_naming([mention(2), entry, mention(4)])
  expect Network.nearest(address_of(1), id_of(0), 20)
    == :ok(Referral { id: id_of(1), contacts: [peer(2), peer(4)] })
}

type Listing = once | twice | unusable
type Listings = List<Listing> where it.size <= 60
type Wanted = Int where 1 <= it <= 8

test "whatever else a routing table has, a referral is its nearest usable contacts" (
  listings: Listings,
  count: Wanted,
) {
  var entries = List<Text>(), usable = List<Contact>()
  for number, listing in listings {
    entry = mention(number)
    match listing {
      :once => entries.push(entry)
      :twice => entries.extend([entry, entry.replace(".example", ".EXAMPLE:80")])
      :unusable => entries.push(entry.replace("http", "udp"))
    }

    if listing is not :unusable { usable.push(peer(number)) }
  }

  with web.Http = RoutingTable { entries } {
    with Network = HttpNetwork { allowed: [], timeout: 5s } {
      expect Network.nearest(address_of(1), id_of(0), count) is :ok(some(referral))
        and Set.of(referral.contacts) == Set.of(usable.first_items(count))
    }
  }
}

test "a receipt has a size only if the peer has the file" {
  (written, size) = each(("3", some(3)), ("null", none))
  web.Http.replies.push(
    web.reply(200, "\{\"id\":\"{id_of(1)}\",\"key\":\"{id_of(0)}\",\"size\":{written}}")
  )
  expect Network.holds(address_of(1), id_of(0)) is :ok(some(receipt)) and receipt.size == size
}

test "a receipt has the peer's own words, and not what it was asked" {
  web.Http.replies.push(
    web.reply(200, "\{\"id\":\"{id_of(2)}\",\"key\":\"{id_of(9)}\",\"size\":3}")
  )
  expect Network.holds(address_of(1), id_of(0))
    == :ok(Receipt { id: id_of(2), key: id_of(9), size: 3 })
  expect web.Http.sent[0].url == "http://peer1.example:80/holds/{id_of(0)}"
}

test "an error or nonsense is no answer" {
  good = "\{\"id\":\"{id_of(1)}\",\"key\":\"{id_of(0)}\",\"size\":3}"
  reply = each(
    web.reply(500, good),
    web.reply(302, good),
    web.reply(202, good),
    web.reply(200, "<html>"),
    web.reply(200, "\{}"),
    web.reply(200, good.replace(":3", ":-3")),
    :timed_out,
  )
  web.Http.replies.push(reply)
  expect Network.holds(address_of(1), id_of(0)) == :ok(none)
}

fn saved_parcel(text: Str = "abc") -> Parcel {
  io.make_folders("held")
  io.save("held/a", text)
  :file(parcel) = inventory.take_stock("held")["a"] else panic("it was just saved")
  parcel
}

test "an upload's status says how it went" {
  (status, upload) = each(
    (u16(201), Upload.accepted),
    (200, :accepted),
    (204, :accepted),
    (507, :full),
    (413, :full),
    (400, :refused),
    (301, :refused),
    (408, :put_off),
    (429, :put_off),
    (503, :put_off),
    (500, :broke_off),
    (599, :broke_off),
  )
  parcel = saved_parcel()
  web.Http.replies.push(web.reply(status))
  expect Network.store(address_of(1), parcel) == :ok(upload)
}

test "a file that has changed or gone isn't sent" {
  parcel = saved_parcel()
  if each(true, false) { io.save("held/a", "abd") } else { io.remove("held/a") }
  expect Network.store(address_of(1), parcel) == :ok(:unreadable)
  expect web.Http.sent.is_empty() and Meter.bytes_charged() == 0
}

test "a peer that's referred to by https is kept, and every call to it is by https" {
  reply_naming([mention(2).replace("http:", "https:")])
  :ok(some(referral)) = Network.nearest(address_of(1), id_of(0), 20) else panic("it has answered")
  expect referral.contacts.size == 1

  address = referral.contacts[0].address
  for _ in 0..3 { web.Http.replies.push(web.reply(500)) }
  _ = Network.nearest(address, id_of(0), 20)
  _ = Network.holds(address, id_of(0))
  _ = Network.store(address, saved_parcel())
  expect web.Http.sent.size == 4
  expect web.Http.sent[1..].all(sent => sent.url.starts_with("https://peer2.example:443/"))
}

// ## On a slow link

// Holds up the enclosing provider's uploads.
data SlowLink { bytes_per_second: Int }

SlowLink is web.Http {
  fn write(self, call: Int, bytes: [u8]) -> web.Http.write {
    if tasks.sleep(1s * bytes.size / @bytes_per_second) is not :woke { return :timed_out }
    web.Http.write(call, bytes)
  }

  forward send, send_listed, send_public, count_try, new_call, read, finish, close
  forward socket_headers, accept_socket, run_socket, receive, send_message, unsent_bytes
  forward wait_until_sent, close_socket, wait_to_retry
}

// Returns how the upload ended, and the seconds that it took.
fn upload_slowly(parcel: Parcel, bytes_per_second: Int, timeout: Duration) -> (Upload, Int) {
  sim.set_max_delay(0ms)
  web.Http.replies.push(web.reply(201))
  with web.Http = SlowLink { bytes_per_second } {
    with Network = HttpNetwork { allowed: [], timeout } {
      start = Clock.monotonic()
      :ok(upload) = Network.store(address_of(1), parcel) else panic("nothing cancels it")
      (upload, (Clock.monotonic() - start).seconds())
    }
  }
}

test "a file of any size arrives whole at 1 KiB a second" {
  kibibytes = each(1, 100, 4000)
  text = "0123456789abcdef".repeat(64 * kibibytes)
  expect upload_slowly(saved_parcel(text), 1024, timeout: 5s) == (:accepted, kibibytes)
  expect web.Http.sent[0].body == text.bytes
}

test "a slower upload is given up after twelve times the timeout, and a second for each KiB" {
  (kibibytes, timeout, seconds) = each((1, 5s, 61), (100, 5s, 160), (100, 1s, 112))
  parcel = saved_parcel("a".repeat(1024 * kibibytes))
  expect upload_slowly(parcel, 10, timeout) == (:stalled, seconds)
}

test "a file that changes while it's being sent isn't taken to have arrived" {
  parcel = saved_parcel("a".repeat(10_240))
  ((upload, _), _) = tasks.all(
    () => upload_slowly(parcel, 1024, timeout: 5s),
    () => {
      _ = tasks.sleep(1s)
      io.open_to_write("held/a").add("more")
    },
  )
  expect upload == :unreadable
}

test "however a file is written to, it isn't sent or charged afterward" (meddling: Meddling) {
  parcel = saved_parcel()
  meddling.apply("held/a")
  (upload, _) = upload_slowly(parcel, 1024, timeout: 5s)
  expect (upload, web.Http.sent.size, Meter.bytes_charged())
    == if meddling is :reads { (:accepted, 1, 3) } else { (:unreadable, 0, 0) }
}

test "a file that's overwritten on its way isn't taken to have arrived" (meddling: Meddling) {
  parcel = saved_parcel("a".repeat(10_240))
  upload = upload_while(parcel, () => meddling.apply("held/a") catch e { panic("{e}") })

  // A file that's replaced is still open, with its old bytes.
  is_intact = meddling is :reads | :writes(:by_replacing, _, _)
  expect upload == if is_intact { :accepted } else { :unreadable }
}

test "a file that's removed on its way still arrives" {
  parcel = saved_parcel("a".repeat(10_240))
  expect upload_while(parcel, () => io.remove("held/a") catch e { panic("{e}") }) == :accepted
}

// Does something else a second into the upload.
fn upload_while(parcel: Parcel, other: concurrent fn()) -> Upload {
  ((upload, _), _) = tasks.all(
    () => upload_slowly(parcel, 1024, timeout: 5s),
    () => {
      _ = tasks.sleep(1s)
      other()
    },
  )
  upload
}

test "under --rate, an upload has just as long for the link, and its waits are extra" {
  parcel = saved_parcel("a".repeat(1024))
  rate = ByteCount { bytes: 1 }
  with Meter = Ledger.new(Limits { rate }), Throttle = RateQueue.new(rate) {
    // The link takes a tenth of a second for each byte, so its 61 s are gone after 610 of them.
    (upload, seconds) = upload_slowly(parcel, 10, timeout: 5s)
    expect upload == :stalled and 609 <= seconds <= 611
  }
}
