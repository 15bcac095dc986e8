// The keyboard shortcuts.
import widgets/shortcuts { Command }
import ./session

pub type Action = play_or_pause | skip_ahead | rewind | undo | redo

pub const commands: List<Command<Action>> = [
  Command { id: :play_or_pause, label: "Play or pause", keys: "p" },
  Command { id: :skip_ahead, label: "Skip to what happens next", keys: "n" },
  Command { id: :rewind, label: "Back to 22:00", keys: "b" },
  Command { id: :undo, label: "Undo", keys: "mod+z" },
  Command { id: :redo, label: "Redo", keys: "mod+shift+z" },
]

pub fn perform(chosen: Action) {
  match chosen {
    :play_or_pause => session.play_or_pause()
    :skip_ahead => session.skip_ahead()
    :rewind => session.go_to(0)
    :undo => session.undo_step()
    :redo => session.redo_step()
  }
}
