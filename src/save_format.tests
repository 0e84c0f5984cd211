import random
import ./fixtures { with_ice }

// The first release wrote this, on seed 1, after banking one sample.
const first_release: [u8] = embed "golden/first_release.bin"

fn flipped(contents: [u8], bit: Size) -> List<u8> {
  var damaged = copy contents
  damaged[bit / 8] ^= u8(1) << (bit % 8)
  damaged
}

test "a save with a flipped bit is refused" {
  whole = encode(with_ice())
  expect decode(whole) == with_ice()
  for bit in 0..8 * whole.size {
    if bit < 8 * header_size or bit % 61 == 0 { expect decode(flipped(whole, bit)) is none }
  }
}

test "so is one with a blank sector, or with bytes after its end" {
  whole = encode(with_ice())
  expect decode(whole + [0]) is none
  for start in 0..whole.size by 512 {
    var damaged = copy whole
    for at in start..min(start + 512, whole.size) { damaged[at] = 0 }
    expect decode(damaged) is none
  }
}

test "a save from the first release still loads, and gains a header when it's saved again" {
  trek = decode(first_release) else panic("it was refused")
  expect trek.world.seed == 1 and trek.turn == 31 and trek.count(:banked) == 1
  expect encode(trek) == concat(["MOON", u32(0x11df_7a5c).be_bytes(), first_release])
}

test "so does one that was made on the turn of the landing" {
  trek = Expedition.new(world.generate(2))
  expect decode(bytes.encode(trek)) == trek
}

test "damage to such a save never passes for another world" {
  var rng = random.new(1)
  original = world.generate(1)
  for _ in 0..60 {
    damaged = decode(flipped(first_release, rng.below(8 * first_release.size)))
    expect damaged is none or damaged?.world == original
  }
}
