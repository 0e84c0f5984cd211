// The bytes of a save: a signature, a CRC-32 of the rest, and then the expedition.
import bytes
import crc
import ./expedition { Expedition }
import ./world

const signature: u32 = 0x4d4f_4f4e  // "MOON"
const header_size = 8

// The first release saved the bare expedition, which always began with these two bytes. Both differ
// from the signature's, so one damaged byte can't turn the checksum off.
const bare_start: u16 = 0x87e2

pub fn encode(trek: Expedition) -> List<u8> {
  claim is_intact(result) and bytes.spells(result[header_size..], trek)

  body = bytes.encode(trek)
  var contents = List<u8>()
  contents.put_be32(signature)
  contents.put_be32(crc.crc32(0, body))
  contents.extend(body)
  contents
}

// Returns none if this isn't a save, or it's damaged.
pub fn decode(contents: [u8]) -> Expedition? {
  claim if result is not none { is_intact(contents) or contents.be16(0) == bare_start }

  if contents.be16(0) == bare_start { return decode_bare(contents) }
  if not is_intact(contents) { return none }
  bytes.try_decode<Expedition>(contents[header_size..])
}

fn is_intact(contents: [u8]) -> Bool {
  contents.size >= header_size
    and contents.be32(0) == signature
    and contents.be32(4) == crc.crc32(0, contents[header_size..])
}

// There's no checksum, but the seed says what the world has to be, and her map has to fit that.
fn decode_bare(contents: [u8]) -> Expedition? {
  trek = try bytes.try_decode<Expedition>(contents)
  if trek.world == world.generate(trek.world.seed) { trek } else { none }
}

// A save reads back as the game that was saved.
pub proof fn reads_back(trek: Expedition) {
  claim if encode(trek) returns saved { decode(saved) == trek }
}

// A save is refused if any one of its bytes has changed.
pub proof fn shows_damage(trek: Expedition, at: Size, byte: u8) {
  claim if encode(trek) returns saved and at < saved.size and byte != saved[at] {
    decode(saved.with_item_at(at, byte)) is none
  }

  if encode(trek) returns saved and at < saved.size and byte != saved[at] {
    one_change_shows(saved, at, byte)
  }
}

proof fn one_change_shows(saved: [u8], at: Size, byte: u8) {
  require saved.size <= 1 << 48 and is_intact(saved) and at < saved.size and byte != saved[at]
  claim not is_intact(saved.with_item_at(at, byte))
  claim saved.with_item_at(at, byte).be16(0) != bare_start

  spec body = saved[header_size..]
  if at >= header_size { crc.crc32_shows_change(0, body, at - header_size, byte) }
}
