// The state of the interface, and what the player can do to it.
import ./expedition { Action, Expedition }

pub type Dialog = rescued

pub data App {
  trek: Expedition,
  // What came of the last key.
  message: Text = "",
  dialog: Dialog? = none,
}

pub fn App.act(edit self, action: Action) {
  @message.clear()
  outcome = @trek.act(action) catch refusal { return @message.add(refusal.message) }
  if outcome == :rescued { @dialog = :rescued }
}
