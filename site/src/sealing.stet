// The bytes that are stored: a value, after a checksum that shows whether it has been damaged.
import bytes { Anywhere, Bytes }
import crc

pub fn seal<T: Bytes<Anywhere>>(value: T) -> List<u8> {
  body = bytes.encode(value)
  var sealed = List<u8>()
  sealed.put_be32(crc.crc32(0, body))
  sealed.extend(body)
  sealed
}

pub fn unseal<T: Bytes<Anywhere>>(sealed: [u8]) -> T? {
  if (try sealed.be32(0)) != crc.crc32(0, sealed[4..]) { return none }
  bytes.try_decode<T>(sealed[4..])
}

test "a value reads back, unless it's cut short or has a bit changed" (value: List<u32>, bit: u16) {
  var sealed = seal(value)
  expect unseal<List<u32>>(sealed) == value
  for size in 0..sealed.size { expect unseal<List<u32>>(sealed[..size]) is none }

  at = Int(bit) / 8 % sealed.size
  sealed[at] ^= u8(1) << (bit % 8)
  expect unseal<List<u32>>(sealed) is none
}
