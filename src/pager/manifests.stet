// What a `manifest` holds, and how that's written: a magic line, the contents, and a checksum.
import bytes { Bytes }
import crc

const magic = "shoal chart\n"

pub type PageSize = Int where 1 <= it <= 1 << 24
pub type Slot = Int where 0 <= it < 1 << 32

pub data Stored { slot: Slot, checksum: u32 }

pub data Manifest {
  page_size: PageSize,
  pages: Map<Int, Stored>,
  root: List<u8>,
  // How many slots `tiles` had when it was last synced, less any that `compact` has given up. Older
  // charts don't say.
  synced_slots: Size? = none,
}

Manifest is Bytes { is_saved = true }

pub fn Manifest.sealed(self) -> List<u8> {
  var sealed = concat([magic, bytes.encode(self)])
  sealed.put_le32(crc.crc32c(0, sealed))
  sealed
}

pub fn Manifest.unseal(sealed: [u8]) -> Manifest? {
  checksum = try sealed.le32(sealed.size - 4)
  body = sealed[..sealed.size - 4]
  if crc.crc32c(0, body) != checksum { return none }
  bytes.try_decode<Manifest>(try body.strip_prefix(magic))
}
