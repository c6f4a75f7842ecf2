// Peers and files are named by 256-bit identifiers, and ranked by the XOR distance between them.
import codec

// The most significant word comes first.
pub data Id { words: [u64; 4] }

// Unlike a float or a prefix, this keeps all 256 bits, so different peers never tie.
pub type Distance = (u64, u64, u64, u64)

pub fn Id.from_bytes(bytes: [u8]) -> Id? {
  if bytes.size != 32 { return none }
  Id { words: [try bytes.be64(0), try bytes.be64(8), try bytes.be64(16), try bytes.be64(24)] }
}

pub Id is Shown {
  fn text(self) -> Text {
    var bytes = List<u8>()
    for word in @words { bytes.put_be64(word) }
    codec.hex(bytes)
  }
}

pub Id is FromText {
  misfit = "must be 64 hexadecimal digits"

  fn read(text: Str) -> Id? { Id.from_bytes(try codec.from_hex(text)) }
}

// The XOR of two identifiers, read as one whole number.
pub spec fn xor_number(a: Id, b: Id) -> Int {
  base = 0x1_0000_0000 * 0x1_0000_0000
  high = Int(a.words[0] ^ b.words[0]) * base + Int(a.words[1] ^ b.words[1])
  (high * base + Int(a.words[2] ^ b.words[2])) * base + Int(a.words[3] ^ b.words[3])
}

pub fn Id.distance_to(self, other: Id) -> Distance {
  (
    @words[0] ^ other.words[0],
    @words[1] ^ other.words[1],
    @words[2] ^ other.words[2],
    @words[3] ^ other.words[3],
  )
}

pub proof fn distances_are_exact(key: Id, a: Id, b: Id) {
  claim (key.distance_to(a) < key.distance_to(b)) == (xor_number(key, a) < xor_number(key, b))
  claim (key.distance_to(a) == key.distance_to(b)) == (a == b)
}
