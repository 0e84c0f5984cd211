// What the game remembers of its save file, which may have changed since. This decides which saves
// `t` may replace, and what `q` has to warn her of.
import ./expedition { Expedition }
import ./sky { Turn }

pub type SaveMemory {
  // What this game last saved or resumed from.
  pub readonly own: Expedition? = none,
  // Whether that save ends with a turn that she has taken back.
  pub readonly is_ahead: Bool = false,
  // A different save that she has been told is in the file.
  pub readonly warned_of: Expedition? = none,
}
  claim if @is_ahead { @own is some(saved) and saved.turn > 0 }

// The memory of a game that has never saved.
pub fn SaveMemory.blank() -> SaveMemory { SaveMemory {} }

// The memory of a game that has just saved this, or resumed from it.
pub fn SaveMemory.of(take saved: Expedition) -> SaveMemory { SaveMemory { own: saved } }

// Whether a transmission may write over this save with no further warning.
pub fn SaveMemory.may_replace(self, saved: Expedition) -> Bool {
  @own == saved or @warned_of == saved
}

pub fn SaveMemory.note_warning(edit self, take found: Expedition) { @warned_of = found }

pub fn SaveMemory.forget_warning(edit self) { @warned_of = none }

// She has taken a turn. If it's the one that she took back, she has caught up with her save.
pub fn SaveMemory.note_turn(edit self, trek: Expedition) {
  if @is_ahead and @own?.standing() == trek.standing() { @is_ahead = false }
}

// She has taken back a turn, which may be the one that her save ends with.
pub fn SaveMemory.note_taking_back(edit self, trek: Expedition) {
  if trek.turn < @last_shared_turn() { @is_ahead = true }
}

// How many of her turns the save lacks.
pub fn SaveMemory.unsaved_turns(self, trek: Expedition) -> Int { trek.turn - @last_shared_turn() }

// Whether she stands otherwise than her save has her. Her map doesn't count.
pub fn SaveMemory.has_unsaved_progress(self, trek: Expedition) -> Bool {
  @is_ahead or @unsaved_turns(trek) != 0
}

// `u` goes back one turn only, so a save is never more than one turn ahead.
fn SaveMemory.last_shared_turn(self) -> Turn {
  saved = @own else return 0
  if @is_ahead { saved.turn - 1 } else { saved.turn }
}
