// What the buttons and their shortcuts do.
import icons { Icon }
import widgets/shortcuts
import ./paw
import ./raid

pub type Command = put_back | undo | restart | open(number: Int)

pub const all: List<shortcuts.Command<Command>> = [
  shortcuts.Command { id: Command.put_back, label: "Put a held opening back", keys: "escape" },
  shortcuts.Command { id: Command.undo, label: "Undo", keys: "z" },
  shortcuts.Command { id: Command.restart, label: "Restart", keys: "r" },
]

pub fn run(command: Command) {
  // A zipper that stayed held might belong to a bag that's no longer there.
  paw.cancel()

  match command {
    :put_back => return
    :undo => raid.take_back()
    :restart => raid.restart()
    :open(number) => raid.open(number)
  }
}

pub view Controls() {
  <div class="controls">
    <button disabled={not raid.can_undo} on.click={run(:undo)}>
      <Icon name={icons.undo_2}/>"Undo"
    </button>
    <button disabled={raid.attempt.tugs == 0} on.click={run(:restart)}>
      <Icon name={icons.rotate_ccw}/>"Restart"
    </button>
  </div>
}
