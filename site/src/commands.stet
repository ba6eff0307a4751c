// What the buttons and their shortcuts do.
import widgets/dialog
import widgets/shortcuts
import ./alterations { Tool }
import ./attempt { Source }
import ./hand
import ./item { Kind }
import ./keeping
import ./needle
import ./paw
import ./puzzle { Puzzle }
import ./raid
import ./sound
import ./workshop

pub type Topic = bags | packing | link(Source) | help

pub type Command =
  // Puts back whatever is held, and closes any dialog.
  | dismiss
  | undo
  | redo
  | restart
  | hint
  | mute
  | open(Source)
  | sew_from(Puzzle)
  | sew(id: Int)
  | pick(Tool)
  | flip
  | try_it
  | show(Topic)

pub const for_play: List<shortcuts.Command<Command>> = [
  shortcuts.Command { id: Command.dismiss, label: "Put a held opening back", keys: "escape" },
  shortcuts.Command { id: Command.undo, label: "Undo", keys: "z" },
  shortcuts.Command { id: Command.restart, label: "Restart", keys: "r" },
  shortcuts.Command { id: Command.hint, label: "Hint", keys: "h" },
  shortcuts.Command { id: Command.show(:packing), label: "Packing list", keys: "p" },
  shortcuts.Command { id: Command.mute, label: "Sound on or off", keys: "m" },
  shortcuts.Command { id: Command.show(:bags), label: "Choose a bag", keys: "b" },
  shortcuts.Command { id: Command.show(:help), label: "How to play", keys: "?" },
]

pub const tools: List<Tool> = [Tool.zipper, Tool.stitches] + Kind.all.map(kind => Tool.item(kind))

pub const for_sewing: List<shortcuts.Command<Command>> = List.filled_by(
  tools.size,
  i => shortcuts.Command {
    id: Command.pick(tools[i]),
    label: "Add {tools[i].label().lower_ascii()}",
    keys: "{i + 1}",
  },
)
  + [
    shortcuts.Command { id: Command.flip, label: "Flip", keys: "f" },
    shortcuts.Command { id: Command.try_it, label: "Try it", keys: "t" },
    shortcuts.Command { id: Command.redo, label: "Redo", keys: "y" },
    shortcuts.Command { id: Command.dismiss, label: "Put down what's held", keys: "escape" },
  ]
  + for_play.filter(it => it.id is :undo | :mute | :show(:bags) | :show(:help))

pub var open_dialog: Topic? = none

pub fn run(command: Command) {
  // A zipper that stayed held might belong to a bag that's no longer there.
  paw.cancel()
  hand.clear()
  @open_dialog = none

  // On a phone, a press on a button needn't take the focus from a field.
  _ = workshop.finish_typing()

  // A seam that's pinned out is sewn before the bag is tried. Undo takes back just its pins.
  if command == :undo and not needle.pins.is_empty() { return needle.put_down() }
  if command == :try_it and not needle.finish() { return }
  if command is not :pick(_) | :mute | :show(:help) { needle.put_down() }

  match command {
    :dismiss => return
    :undo => if workshop.is_open { workshop.take_back() } else { raid.take_back() }
    :redo => workshop.do_again()
    :restart => raid.restart()
    :hint => raid.ask_for_hint()
    :mute => sound.toggle()
    :open(source) => play(source)
    :sew_from(original) => workshop.open(keeping.add_copy(original))
    :sew(id) => workshop.open(id)
    :pick(tool) => needle.pick(tool)
    :flip => workshop.flip()
    :try_it => if workshop.id is some(id) { play(:shelf(id)) }
    :show(topic) => @open_dialog = topic
  }
}

// A draft that can't be played goes to the workshop, which says why.
fn play(source: Source) {
  snag = raid.open(source) else return workshop.close()
  if source is :shelf(id) { workshop.open(id) }
  workshop.refuse(snag.reason())
}

pub action ask_to_delete(id: Int, name: Text) {
  skip if running

  detail = "Its record goes with it, and this can't be undone."
  if await dialog.confirm(
    "Delete “{name}”?",
    detail: detail,
    accept: "Delete",
    is_destructive: true,
  ) {
    keeping.remove(id)
    if raid.source == :shelf(id) { raid.abandon() }
  }
}
