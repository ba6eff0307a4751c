// The dialogs: the list of bags, the packing list, a bag's link and the help.
import icons { Icon }
import widgets/dialog
import widgets/shortcuts
import ./bag_list { BagList }
import ./commands
import ./keeping
import ./panels { PackingList }
import ./sharing { ShareLink }
import ./workshop

pub view Dialogs() {
  topic = commands.open_dialog else return

  match topic {
    :bags => <Frame title="Choose a bag"><BagList/></Frame>
    :packing => <Frame title="Packing list"><PackingList/></Frame>
    :link(source) => <Frame title="Share this bag">
      if keeping.puzzle_of(source) is some(puzzle) { <ShareLink puzzle={puzzle}/> }
    </Frame>
    :help if workshop.is_open => <Frame title="How to sew"><SewingHelp/></Frame>
    :help => <Frame title="How to play"><Help/></Frame>
  }
}

view Frame(title: Str, children: view()) {
  <dialog.Dialog class="frame" aria-label={title} on.close={commands.run(:dismiss)}>
    <header>
      <h2>{title}</h2>
      <button class="ghost icon" aria-label="Close" on.click={commands.run(:dismiss)}>
        <Icon name={icons.x}/>
      </button>
    </header>
    children()
  </dialog.Dialog>
}

view SewingHelp() {
  <ul>
    <li>"Pick a zipper, a seam or an item, and tap the cloth to put it there."</li>
    <li>"Drag an item, a seam, one of its points, a ring or an end of the hem to move it."</li>
    <li>"Win your bag in twelve tugs or fewer, and it gets a par, hints and a link to share."</li>
    <li>"Changing a seam, an opening or an item makes it a draft again, until you undo that."</li>
    <li>
      "Flip mirrors the whole bag left to right. Your win is flipped too, so it keeps its par."
    </li>
  </ul>
  <p>
    "With a keyboard, Tab picks something in the bag, the arrow keys move it, and Enter lets go. Hold Shift for small steps. Enter again goes to its controls, and Delete removes it. To finish a new seam, press Enter twice on its last point."
  </p>
  <shortcuts.Sheet commands={commands.for_sewing}/>
}

view Help() {
  <p>
    "Get every marshmallow out of the bag, in as few tugs as you can. Anything red is noisy, and has to stay in."
  </p>
  <ul>
    <li>
      "Drag a ring, or tap a zipper's teeth, to move its opening. That's one tug, however far it goes."
    </li>
    <li>"An opening always has the same length, so opening one place seals another."</li>
    <li>"Things only pass a gap that's at least as wide as they are."</li>
    <li>"The bag leans toward its heavier side, and everything settles before your next tug."</li>
    <li>"Par earns three stars, and up to two tugs more earns two."</li>
    <li>"From the list of bags, you can sew one of your own, and send it to a friend."</li>
  </ul>
  <p>"With a keyboard, Tab picks a zipper, the arrow keys slide it, and Enter lets go."</p>
  <shortcuts.Sheet commands={commands.for_play}/>
}
