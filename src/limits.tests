test "a size is a whole number, with or without a unit" {
  (text, bytes) = each(
    ("0", 0),
    ("450", 450),
    ("007", 7),
    ("0GiB", 0),
    ("2kB", 2000),
    ("500MB", 500_000_000),
    ("20GB", 20_000_000_000),
    ("2KiB", 2048),
    ("3MiB", 3_145_728),
    ("5GiB", 5_368_709_120),
    ("9223372036854775807", Int.max_value()),
  )
  expect ByteCount.read(text) == ByteCount { bytes }
}

test "anything else is no size" {
  text = each(
    "",
    "lots",
    "MB",
    "-1",
    "+1",
    "1.5MB",
    "1,000",
    "1_000",
    "1e3",
    " 1",
    "1 MB",
    "1B",
    "1M",
    "1KB",
    "1mb",
    "1TB",
    "1MB1",
    "1MBMB",
    "１",
    "9223372036854775808",
    "8589934592GiB",
  )
  expect ByteCount.read(text) is none
}
