// What the buttons and their shortcuts do.
import icons { Icon }
import widgets/dialog
import widgets/shortcuts
import ./attempt { Source }
import ./keeping
import ./paw
import ./puzzle { Puzzle }
import ./raid
import ./sound

pub type Topic = bags | packing | link(Puzzle) | help

pub type Command =
  | put_back
  | undo
  | restart
  | hint
  | mute
  | open(Source)
  | sew_from(Puzzle)
  | show(Topic)

pub const all: List<shortcuts.Command<Command>> = [
  shortcuts.Command { id: Command.put_back, label: "Put a held opening back", keys: "escape" },
  shortcuts.Command { id: Command.undo, label: "Undo", keys: "z" },
  shortcuts.Command { id: Command.restart, label: "Restart", keys: "r" },
  shortcuts.Command { id: Command.hint, label: "Hint", keys: "h" },
  shortcuts.Command { id: Command.show(:packing), label: "Packing list", keys: "p" },
  shortcuts.Command { id: Command.mute, label: "Sound on or off", keys: "m" },
  shortcuts.Command { id: Command.show(:bags), label: "Choose a bag", keys: "b" },
  shortcuts.Command { id: Command.show(:help), label: "How to play", keys: "?" },
]

pub var open_dialog: Topic? = none

pub fn run(command: Command) {
  // A zipper that stayed held might belong to a bag that's no longer there.
  paw.cancel()
  @open_dialog = none

  match command {
    :put_back => return
    :undo => raid.take_back()
    :restart => raid.restart()
    :hint => raid.ask_for_hint()
    :mute => sound.toggle()
    :open(source) => _ = raid.open(source)
    :sew_from(original) => _ = raid.open(:shelf(keeping.add_copy(original)))
    :show(topic) => @open_dialog = topic
  }
}

pub action ask_to_delete(id: Int, name: Text) {
  skip if running

  detail = "Its record goes with it, and this can't be undone."
  if await dialog.confirm(
    "Delete “{name}”?",
    detail: detail,
    accept: "Delete",
    is_destructive: true,
  ) {
    keeping.remove(id)
    if raid.source == :shelf(id) { raid.abandon() }
  }
}

pub view Controls() {
  <div class="controls">
    <button disabled={not raid.can_undo} on.click={run(:undo)}>
      <Icon name={icons.undo_2}/>"Undo"
    </button>
    <button disabled={raid.attempt.tugs == 0} on.click={run(:restart)}>
      <Icon name={icons.rotate_ccw}/>"Restart"
    </button>
    <button disabled={not raid.is_ready or raid.puzzle.is_draft()} on.click={run(:hint)}>
      <Icon name={icons.lightbulb}/>"Hint"
    </button>
    <button class="packed" aria-label="Packing list" on.click={run(:show(:packing))}>
      <Icon name={icons.clipboard_list}/>
    </button>
    if raid.source is :shelf(_) {
      <div class="own-bag"><ShareButton puzzle={raid.puzzle}/></div>
    }
  </div>
}

// A draft has no link.
pub view ShareButton(puzzle: Puzzle) {
  <button disabled={puzzle.is_draft()} on.click={run(:show(:link(puzzle)))}>
    <Icon name={icons.share_2}/>"Share"
  </button>
}

pub view Menu() {
  <div class="menu">
    <button on.click={run(:show(:bags))}><Icon name={icons.backpack}/>"Bags"</button>
    <button
      class="icon"
      aria-label={if sound.is_on { "Mute" } else { "Unmute" }}
      on.click={run(:mute)}
    >
      <Icon name={if sound.is_on { icons.volume_2 } else { icons.volume_x }}/>
    </button>
    <button class="icon" aria-label="How to play" on.click={run(:show(:help))}>
      <Icon name={icons.circle_question_mark}/>
    </button>
  </div>
}
