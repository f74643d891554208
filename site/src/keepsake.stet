// A garden and its light, as the bytes that are kept between visits. Those are a run of parts and
// then a checksum. Each part is quick to pack, so that the page can draw a frame between two.
import bytes { Bytes }
import crc
import ./garden/fence { Fence }
import ./garden/furrows { Mark }
import ./garden/garden { Garden }
import ./garden/grid { cell_count }
import ./garden/stone { Stone }
import ./garden/tray { Grains }
import ./picture/light { Hour }

const cells_in_a_part = cell_count / 8
const marks_in_a_part = 1000

// In bytes.
pub const checksum_size = 4

pub data Keepsake { garden: Garden, hour: Hour }

// The setting comes first, and only once.
pub type Part =
  | setting(stones: List<Stone>, fences: List<Fence>, hour: Hour)
  | sand(List<Grains>)
  | marks(List<Mark>)

Part is Bytes

pub fn parts_of(garden: Garden, hour: Hour) -> List<Part> {
  var parts: List<Part> = [:setting(garden.tray.stones, garden.fences, hour)]
  for grains in garden.tray.grains.chunks(cells_in_a_part) { parts.push(:sand(grains)) }
  for marks in garden.furrows.marks().chunks(marks_in_a_part) { parts.push(:marks(marks)) }
  parts
}

pub type Packer { packed: List<u8> = [], checksum: u32 = 0 }

pub fn Packer.new() -> Packer { Packer {} }

pub fn Packer.add(edit self, part: Part) {
  encoded = bytes.encode(part)
  @checksum = crc.crc32(@checksum, encoded)
  @packed.extend(encoded)
}

pub fn Packer.finish(take self) -> List<u8> {
  @packed.put_le32(@checksum)
  @packed
}

// This is none if the bytes have been damaged, or if their garden breaks a rule.
pub fn unpack(packed: [u8]) -> Keepsake? {
  if packed.size < checksum_size { return none }
  body = packed[..packed.size - checksum_size]
  if packed.le32(body.size) != crc.crc32(0, body) { return none }

  var at = 0, grains = List<Grains>(), marks = List<Mark>()
  :setting(stones, fences, hour) = try bytes.try_decode_at<Part>(body, edit at) else return none
  while at < body.size {
    match try bytes.try_decode_at<Part>(body, edit at) {
      :setting(_, _, _) => return none
      :sand(more) => grains.extend(more)
      :marks(more) => marks.extend(more)
    }
  }

  Keepsake { garden: try Garden.of(grains, stones, fences, marks), hour }
}
