// The state of the interface, and what the player can do to it.
import io
import ./expedition { Action, Expedition }
import ./radio

pub type Dialog = rescued | complete

pub data App {
  trek: Expedition,
  // What came of the last key.
  message: Text = "",
  dialog: Dialog? = none,
}

pub fn App.act(edit self, action: Action) {
  @message.clear()
  outcome = @trek.act(action) catch refusal { return @message.add(refusal.message) }
  if outcome == :rescued {
    @dialog = :rescued
  } else if action == :drill {
    @message = "Sample logged. Find a view of Earth, and press t to bank it."
  } else if @trek.site_here() is some(site) and @trek.samples[site] == :in_ground {
    @message = "This is site {site + 1}. Press d to drill."
  }
}

pub fn App.transmit(edit self, save_file: Path) {
  sent = radio.transmit(edit @trek, save_file) catch e {
    @message = match e {
      expedition.Refusal(refusal) => "{refusal.message}"
      radio.SaveProblem(problem) => "Not sent: {problem.message}."
      io.Error(reason) => "Not sent: {reason}"
    }

    return
  }

  @message = "Earth copies: {sent.with_noun("new sample", "new samples")} banked. Game saved."
  if @trek.is_complete() { @dialog = :complete }
}
