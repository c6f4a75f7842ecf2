// Peers and files are named by 256-bit identifiers, and ranked by the XOR distance between them.
import codec

// The most significant word comes first.
pub data Id { words: [u64; 4] }

// Unlike a float or a prefix, this keeps all 256 bits, so different peers never tie.
pub type Distance = (u64, u64, u64, u64)

pub fn Id.from_bytes(bytes: [u8]) -> Id? {
  if bytes.size != 32 { return none }
  Id { words: [try bytes.be64(0), try bytes.be64(8), try bytes.be64(16), try bytes.be64(24)] }
}

pub Id is Shown {
  fn text(self) -> Text {
    var bytes = List<u8>()
    for word in @words { bytes.put_be64(word) }
    codec.hex(bytes)
  }
}

pub Id is FromText {
  misfit = "must be 64 hexadecimal digits"

  fn read(text: Str) -> Id? { Id.from_bytes(try codec.from_hex(text)) }
}

// The XOR of two identifiers, read as one whole number.
pub spec fn xor_number(a: Id, b: Id) -> Int {
  base = 0x1_0000_0000 * 0x1_0000_0000
  high = Int(a.words[0] ^ b.words[0]) * base + Int(a.words[1] ^ b.words[1])
  (high * base + Int(a.words[2] ^ b.words[2])) * base + Int(a.words[3] ^ b.words[3])
}

pub fn Id.distance_to(self, other: Id) -> Distance {
  (
    @words[0] ^ other.words[0],
    @words[1] ^ other.words[1],
    @words[2] ^ other.words[2],
    @words[3] ^ other.words[3],
  )
}

pub proof fn distances_are_exact(key: Id, a: Id, b: Id) {
  claim (key.distance_to(a) < key.distance_to(b)) == (xor_number(key, a) < xor_number(key, b))
  claim (key.distance_to(a) == key.distance_to(b)) == (a == b)
}

// How many leading bits two identifiers have in common.
pub fn Id.shared_bits(self, other: Id) -> Int {
  (first, second, third, fourth) = @distance_to(other)
  if first != 0 { return first.leading_zeros() }
  if second != 0 { return 64 + second.leading_zeros() }
  if third != 0 { return 128 + third.leading_zeros() }
  192 + fourth.leading_zeros()
}

// Of two peers, the one that shares more bits with some third identifier is the nearer to any key
// that does too.
pub proof fn prefixes_decide(center: Id, key: Id, inside: Id, outside: Id) {
  require center.shared_bits(outside) < center.shared_bits(inside)
  require center.shared_bits(outside) < center.shared_bits(key)
  claim key.distance_to(inside) < key.distance_to(outside)

  word_prefixes_decide(center.words[0], key.words[0], inside.words[0], outside.words[0])
  word_prefixes_decide(center.words[1], key.words[1], inside.words[1], outside.words[1])
  word_prefixes_decide(center.words[2], key.words[2], inside.words[2], outside.words[2])
  word_prefixes_decide(center.words[3], key.words[3], inside.words[3], outside.words[3])
}

proof fn word_prefixes_decide(center: u64, key: u64, inside: u64, outside: u64) {
  claim if (center ^ outside).leading_zeros() < (center ^ inside).leading_zeros()
      and (center ^ outside).leading_zeros() < (center ^ key).leading_zeros() {
    (key ^ inside) < (key ^ outside)
  }

  zeros = (center ^ outside).leading_zeros()
  if zeros < (center ^ inside).leading_zeros() and zeros < (center ^ key).leading_zeros() {
    // This is the first bit at which `outside` leaves the other three.
    bit = u64(1) << (63 - zeros)
    prove (center ^ key) < bit and (center ^ inside) < bit and (center ^ outside) >= bit by bits
    prove (key ^ inside) < bit by bits
    prove (key ^ outside) >= bit by bits
  }
}
