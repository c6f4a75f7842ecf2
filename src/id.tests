test "an identifier reads back from its text" (id: Id) {
  expect "{id}".size == 64
  expect Id.read("{id}") == id
  expect Id.read("{id}".upper_ascii()) == id
}

test "the first digits are the most significant" {
  expect Id.read("8" + "0".repeat(62) + "1") == Id { words: [1 << 63, 0, 0, 1] }
}

test "anything but 64 hexadecimal digits is refused" {
  expect Id.read(each("", "0".repeat(62), "0".repeat(63), "0".repeat(66), "g".repeat(64))) is none
}

test "the last bit decides between peers that agree on the other 255" {
  key = Id { words: [0, 0, 0, 1] }
  near = Id { words: [7, 7, 7, 1] }
  far = Id { words: [7, 7, 7, 0] }
  expect key.distance_to(near) < key.distance_to(far)
}

test "distance is by XOR, and not by subtraction" {
  key = Id { words: [8, 0, 0, 0] }
  expect key.distance_to(Id { words: [15, 0, 0, 0] }) < key.distance_to(Id { words: [7, 0, 0, 0] })
}

test "shared bits are counted across words" {
  zero = Id { words: [0; 4] }
  bit = each(0..256)
  var other = copy zero
  other.words[bit / 64] = u64(1) << (63 - bit % 64)
  expect zero.shared_bits(other) == bit
  expect other.shared_bits(other) == 256
}
