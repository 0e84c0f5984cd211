// Transmissions to Earth, which are the only way to save. The save file stands for what Earth has
// received.
import io
import ./expedition { Expedition, is_banked_from }
import ./save_format
import ./save_memory { SaveMemory }

pub table SaveProblem | message: LogLine {
  unreadable          | "the file isn't a saved expedition, or it's damaged"
  unplayable          | "the file holds an expedition that breaks the game's rules"
  other_world         | "the file holds another expedition"
  more_banked         | "the file has samples that this game lacks, so restart to load it"
}

// The file holds a save of this expedition that she has to be warned of before it's replaced.
pub data DifferentSave { saved: Expedition }

// No real game counts this far, and one that's below it can't be played until a count overflows.
const max_count = 1 << 55

// A save takes at most about 12 KB.
const max_file_size = 1_000_000

// How long a transmission waits for another game's to end. No key is answered meanwhile.
const max_wait = 3s

// Returns none if nothing has been saved there yet.
pub fn load(path: Path) -> Expedition? {
  claim if succeeds and result is some(saved) { saved.world.is_fair() }

  // It gives the game that's in the file, and never takes a file that it has read for a missing
  // one.
  claim if succeeds and result is some(saved) {
    any io.read(from, _) returned held { from == path and save_format.decode(held) == saved }
  }

  claim if succeeds and io.read returned _ { result is not none }

  contents = io.read(path, max_file_size) catch io.Error { reason: :missing, .. } { return none }
  trek = decode(contents)
  if max(trek.turn, trek.rescues) > max_count or not trek.world.passes_inspection() {
    fail SaveProblem.unplayable
  }

  trek
}

// Whether the file can be read, and has just this game in it.
pub fn holds(path: Path, trek: Expedition) -> Bool {
  claim result
    == any io.read(from, _) returned held { from == path and save_format.decode(held) == trek }

  // Reading a pipe could wait forever.
  details = io.stat(path) catch _ { return false }
  if details?.kind != :file { return false }
  contents = io.read(path, max_file_size) catch _ { return false }
  save_format.decode(contents) == trek
}

// Banks the logged samples and saves the game. Returns how many were banked.
pub fn transmit(edit trek: Expedition, path: Path, memory: SaveMemory) -> Size {
  claim if fails { identical(trek, old trek) }
  claim if succeeds {
    is_banked_from(old trek, trek) and result == (old trek).count(:logged)
  }

  claim if succeeds {
    last save(saved, to, passed) returned _
      and identical(saved, trek)
      and to == path
      and passed == memory
  }

  claim if (old trek).sees(:earth) { save called }

  var sent = copy trek
  count = sent.bank()
  save(sent, path, memory)
  trek = sent
  count
}

pub fn save(trek: Expedition, path: Path, memory: SaveMemory) {
  claim if succeeds { io.update(path: path) returned _ }
  claim never uses files except [io.update]

  io.update(path, max_file_size, wait: max_wait, contents => replacement(contents, trek, memory))
}

// What to write over a file's contents. Another copy of the game may be using the same file.
fn replacement(contents: [u8]?, trek: Expedition, memory: SaveMemory) -> List<u8> {
  claim if succeeds { result == save_format.encode(trek) }

  // It replaces only a save of the same world, and loses no sample that's banked there. That save
  // has to be her own, or one that she has been warned of, unless nothing would change.
  claim succeeds
    == (contents is none
      or (contents is some(held)
        and save_format.decode(held) is some(saved)
        and keeps_banked(saved, trek)
        and (saved == trek or memory.own == saved or memory.warned_of == saved)))

  if contents is some(held) {
    saved = decode(held)
    if conflict(saved, trek) is some(problem) { fail problem }
    if saved != trek and not memory.may_replace(saved) { fail DifferentSave { saved } }
  }

  save_format.encode(trek)
}

fn decode(contents: [u8]) -> Expedition {
  save_format.decode(contents) else fail SaveProblem.unreadable
}

spec fn keeps_banked(saved: Expedition, next: Expedition) -> Bool {
  saved.world == next.world and every i in 0..saved.samples.size {
    saved.samples[i] != :banked or next.samples[i] == :banked
  }
}

// Why `next` mustn't replace `saved`, if there's a reason.
fn conflict(saved: Expedition, next: Expedition) -> SaveProblem? {
  claim (result is none) == keeps_banked(saved, next)

  if saved.world != next.world { return :other_world }
  for i, sample in saved.samples {
    if sample == :banked and next.samples[i] != :banked { return :more_banked }
  }

  none
}
