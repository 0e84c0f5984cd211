// Transmissions to Earth, which are the only way to save. The save file stands for what Earth has
// received.
import io
import ./expedition { Expedition, is_banked_from }
import ./save_format

pub table SaveProblem | message: LogLine {
  unreadable          | "the file isn't a saved expedition, or it's damaged"
  other_world         | "the file holds another expedition"
  more_banked         | "the file has samples that this game lacks, so restart to load it"
}

// Returns none if nothing has been saved there yet.
pub fn load(path: Path) -> Expedition? {
  contents = io.read(path) catch io.Error { reason: :missing, .. } { return none }
  decode(contents)
}

// Banks the logged samples and saves the game. Returns how many were banked.
pub fn transmit(edit trek: Expedition, path: Path) -> Size {
  claim if fails { identical(trek, old trek) }
  claim if succeeds {
    is_banked_from(old trek, trek) and result == (old trek).count(:logged)
  }

  claim if succeeds { last save(saved, _) returned _ and identical(saved, trek) }
  claim if (old trek).sees(:earth) { save called }

  var sent = copy trek
  count = sent.bank()
  save(sent, path)
  trek = sent
  count
}

// Another copy of the game may be using the same file, so this looks at what it would replace.
pub fn save(trek: Expedition, path: Path) {
  io.update(path, contents => {
    if contents is some(held) and conflict(decode(held), trek) is some(problem) { fail problem }
    save_format.encode(trek)
  })
}

fn decode(contents: [u8]) -> Expedition {
  save_format.decode(contents) else fail SaveProblem.unreadable
}

// Why `next` mustn't replace `saved`, if there's a reason.
fn conflict(saved: Expedition, next: Expedition) -> SaveProblem? {
  claim (result is none)
    == (saved.world == next.world and every i in 0..saved.samples.size {
      saved.samples[i] != :banked or next.samples[i] == :banked
    })

  if saved.world != next.world { return :other_world }
  for i, sample in saved.samples {
    if sample == :banked and next.samples[i] != :banked { return :more_banked }
  }

  none
}
