// The limits that the user may put on a run's uploads.

pub type Rate = ByteCount where it.bytes > 0, "must be more than zero"

pub data Limits { max_upload: ByteCount? = none, rate: Rate? = none, stop_after: Duration? = none }

pub fn Limits.has_any(self) -> Bool { self != Limits {} }

// A limit that can stop an upload.
pub table Limit | option: Str {
  max_upload    | "--max-upload"
  stop_after    | "--stop-after"
}

// A number of bytes, as it's typed on the command line.
pub data ByteCount { bytes: Int } where bytes >= 0

pub ByteCount is Shown {
  fn text(self) -> Text { "{@bytes}" }
}

pub ByteCount is FromText {
  misfit = "must be a whole number of bytes, kB, MB, GB, KiB, MiB or GiB, such as 500MB"

  fn read(text: Str) -> ByteCount? {
    unit = text.trim_start_chars(digits)
    number = try text.trim_suffix(unit).parse_digits(10)
    ByteCount { bytes: try (try Int.of(number)).checked_mul(try bytes_in(unit)) }
  }
}

const digits = ascii_set("0123456789")

table bytes_in(unit: Str) -> Int? {
  ""    => 1
  "kB"  => 1000
  "MB"  => 1_000_000
  "GB"  => 1_000_000_000
  "KiB" => 1 << 10
  "MiB" => 1 << 20
  "GiB" => 1 << 30
  else  => none
}
