// The list of bags, the packing list, and the help.
import icons { Icon }
import widgets/dialog
import widgets/shortcuts
import ./art/paths { along, through }
import ./art/stars { Stars }
import ./art/zipper_art { tape_of }
import ./commands
import ./panels { PackingList }
import ./pattern { outline, sew }
import ./progress
import ./puzzle { Puzzle }
import ./puzzles { puzzles }
import ./raid

pub view Dialogs() {
  topic = commands.open_dialog else return

  match topic {
    :bags => <Frame title="Choose a bag"><BagList/></Frame>
    :packing => <Frame title="Packing list"><PackingList/></Frame>
    :help => <Frame title="How to play"><Help/></Frame>
  }
}

view Frame(title: Str, children: view()) {
  <dialog.Dialog class="frame" aria-label={title} on.close={commands.run(:put_back)}>
    <header>
      <h2>{title}</h2>
      <button class="ghost icon" aria-label="Close" on.click={commands.run(:put_back)}>
        <Icon name={icons.x}/>
      </button>
    </header>
    children()
  </dialog.Dialog>
}

view BagList() {
  <p class="total">"You have {progress.total_stars} of {3 * puzzles.size} stars."</p>
  <div class="bags">
    for i, puzzle in puzzles {
      <button
        class="choice"
        aria-label={puzzle.name}
        aria-describedby="record-{i}"
        aria-current={raid.source == :stock(i)}
        on.click={commands.run(:open(i))}
      >
        <Thumbnail puzzle={puzzle}/>
        <strong>{puzzle.name}</strong>
        <Stars count={progress.stars(puzzle)}/>
        <small id="record-{i}">
          "Par {puzzle.par()}"
          if progress.best(puzzle) is some(best) { " · best {best}" }
        </small>
      </button>
    }
  </div>
}

view Thumbnail(puzzle: Puzzle) {
  live seams = sew(puzzle.pattern)

  <svg class="thumbnail" viewBox="-265 10 530 550" aria-hidden="true">
    <path d={through(outline)} fill="#523830"/>
    <path d={along(@seams.stitches)} stroke="#8b9a55"/>
    for i, zipper in @seams.zippers key i {
      <path d={along(zipper.links)} stroke={tape_of(i).color}/>
    }
  </svg>
}

view Help() {
  <p>
    "Get every marshmallow out of the bag, in as few tugs as you can. Anything red is noisy, and has to stay in."
  </p>
  <ul>
    <li>
      "Drag a ring, or tap a zipper's teeth, to move its opening. That's one tug, however far it goes."
    </li>
    <li>"An opening always has the same length, so opening one place seals another."</li>
    <li>"Things only pass a gap that's at least as wide as they are."</li>
    <li>"The bag leans toward its heavier side, and everything settles before your next tug."</li>
    <li>"Par earns three stars, and up to two tugs more earns two."</li>
  </ul>
  <p>"With a keyboard, Tab picks a zipper, the arrow keys slide it, and Enter lets go."</p>
  <shortcuts.Sheet commands={commands.all}/>
}
