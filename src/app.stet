// The state of the interface, and what the player can do to it.
import io
import ./advice
import ./expedition { Expedition, Outcome, Standing }
import ./message { Message }
import ./movement { Action }
import ./plan { Plan }
import ./projection { Entry, Knowledge }
import ./radio
import ./save_memory { SaveMemory }
import ./shortcut
import ./sky { Body, turns_per_month }
import ./terrain { Cell, Heading }
import ./world

pub type Dialog = briefing | rescued | complete | quitting(is_save_gone: Bool)

// The sky repeats, so a month's forecast covers all that will ever happen.
pub type Lead = Int where 1 <= it <= turns_per_month

// What she is looking up in the forecast. No time passes while she does.
pub data Query { cursor: Cell, turns_ahead: Lead = 1, body: Body = :sun }

pub fn Query.move(edit self, heading: Heading) {
  if @cursor.neighbor(heading) is some(next) { @cursor = next }
}

pub fn Query.shift(edit self, turns: Int) {
  @turns_ahead = (@turns_ahead + turns).clamp(1, turns_per_month)
}

pub fn Query.switch_body(edit self) { @body = @body.other() }

// Only one is open at a time. The plan's map shows the forecast for one body.
pub type View = trek | forecast(Query) | plan(Body)

pub type Revision = add(Entry) | remove_last | clear | seek(Body) | recharge

// If her last turn can be taken back, this has how she stood just before it.
pub type LastTurn = not_yet | taken(Standing) | taken_back | rescued

pub data App {
  trek: Expedition,
  save_memory: SaveMemory = SaveMemory.blank(),
  message: Message = Message(),
  dialog: Dialog? = none,
  view: View = :trek,
  // It starts from where she stands, so anything else that moves her or the clock discards it.
  draft: Plan = Plan.new(),
  last_turn: LastTurn = :not_yet,
}

pub fn App.begin(seed: u32) -> App {
  App { trek: Expedition.new(world.generate(seed)), dialog: :briefing }
}

pub fn App.resume(take saved: Expedition) -> App {
  App {
    save_memory: SaveMemory.of(saved),
    message: Message("Resumed from your last transmission."),
    dialog: if saved.is_complete() { :complete } else { none },
    trek: saved,
  }
}

// `q` asks first if either of the next two is true.
pub fn App.has_unsaved_progress(self) -> Bool { @save_memory.has_unsaved_progress(@trek) }

pub fn App.is_save_gone(self, save_file: Path) -> Bool {
  @save_memory.own is some(saved) and not radio.holds(save_file, saved)
}

pub fn App.open(edit self, view: View) {
  @message.clear()
  @view = view
}

// Changes the plan, or says why it can't be changed.
pub fn App.revise(edit self, revision: Revision) {
  // Drafting changes nothing in the game.
  claim identical(self, App { ..old self, draft: @draft, message: @message })

  @message.clear()
  known = Knowledge.of(@trek)
  match revision {
    :add(entry) => @draft.add(known, entry) catch refusal { @message = Message(refusal.message) }
    :remove_last => @draft.remove_last()
    :clear => @draft.clear()
    :seek(body) => shortcut.seek(edit @draft, known, body) catch impasse {
      @message = Message(shortcut.explain(impasse))
    }
    :recharge => shortcut.recharge(edit @draft, known) catch impasse {
      @message = Message(shortcut.explain(impasse))
    }
  }
}

// Takes a turn that isn't from the plan, and tells her what came of it.
pub fn App.act_by_hand(edit self, action: Action) {
  // Her advice goes by what she knows now, and nothing else.
  claim every advice.on_drilling(known) returned _ { known == Knowledge.of(@trek) }

  outcome = @take_turn(action) catch refusal {
    @message = Message(refusal.message)
    return
  }

  @draft.clear()
  match outcome {
    :done => @message = Message(advice.after_turn(@trek, action))
    :rescued => {
      @message.clear()
      @dialog = :rescued
    }
  }
}

// Every turn goes through here, so that `u` and `q` know of it. It tells her nothing.
pub fn App.take_turn(edit self, action: Action) -> Outcome {
  before = @trek.standing()
  outcome = @trek.act(action)
  @last_turn = if outcome == :rescued { :rescued } else { :taken(before) }
  @save_memory.note_turn(@trek)
  outcome
}

// Takes back her last turn, or says why it can't.
pub fn App.take_back(edit self) {
  // It goes back one turn only, and not past a rescue. If it's refused, even the plan is kept.
  claim if old @last_turn is :taken(before) and @last_turn == :taken_back {
    @trek.standing() == before and @draft.entries.is_empty()
  } else {
    identical(self, App { ..old self, message: @message })
  }

  match @last_turn {
    :not_yet => @message = Message("There's nothing to take back.")
    :taken_back =>
      @message = Message("There's nothing to take back, since u goes back one turn only.")
    :rescued => @message = Message("A rescue can't be taken back.")
    :taken(before) => {
      @trek.go_back(before) catch refusal {
        @message = Message(refusal.message)
        return
      }

      @save_memory.note_taking_back(@trek)
      @last_turn = :taken_back
      @draft.clear()
      @message = Message("Took back the last turn.")
    }
  }
}

const different_save_warning =
  "Not sent: the file holds a different save. Press t again to replace it."

// Returns whether it got through.
pub fn App.transmit(edit self, save_file: Path) -> Bool {
  // It may replace only her own last save, and one that she has been warned of since.
  claim before radio.transmit(_, _, memory) { memory == old @save_memory }
  claim if result {
    @save_memory.own == @trek and @save_memory.warned_of is none
  } else {
    @save_memory.own == old @save_memory.own
  }

  claim @save_memory.warned_of is none
    or @save_memory.warned_of == old @save_memory.warned_of
    or @message == Message(different_save_warning)

  sent = radio.transmit(edit @trek, save_file, @save_memory) catch e {
    match e {
      expedition.Refusal(refusal) => @message = Message(refusal.message)
      io.Error(failure) => {
        @message = Message.from_text("Not sent: {failure.reason} ({save_file.display()}).")
      }
      radio.SaveProblem(problem) => {
        @message = Message("Not sent: {problem.message}.")
        @save_memory.forget_warning()
      }
      radio.DifferentSave(found) => {
        @message = Message(different_save_warning)
        @save_memory.note_warning(found.saved)
      }
    }

    return false
  }

  @save_memory = SaveMemory.of(@trek)
  @message =
    Message("Earth copies: {sent.with_noun("new sample", "new samples")} banked. Game saved.")
  if @trek.is_complete() { @dialog = :complete }
  true
}
