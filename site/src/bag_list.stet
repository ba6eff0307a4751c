// The list of bags: the sixteen, and then the player's own.
import icons { Icon }
import ./art/paths { along, through }
import ./art/stars { Stars }
import ./art/zipper_art { tape_of }
import ./attempt { Source }
import ./commands
import ./keeping
import ./pattern { outline }
import ./progress
import ./puzzle { Puzzle }
import ./puzzles { puzzles }
import ./raid
import ./records { stars_for }
import ./shelf { OwnBag }
import ./workshop

pub view BagList() {
  <div class="top">
    <p class="total">"You have {progress.total_stars} of {3 * puzzles.size} stars."</p>
    <button class="primary" on.click={commands.run(:sew_from(workshop.empty_bag))}>
      <Icon name={icons.scissors}/>"Sew a new bag"
    </button>
  </div>
  <div class="bags">
    for i, puzzle in puzzles {
      <div class="entry">
        <Choice source={:stock(i)} puzzle={puzzle} best={progress.best(puzzle)}/>
        <div class="tools"><CopyButton puzzle={puzzle}/></div>
      </div>
    }
  </div>
  if not keeping.bags.is_empty() {
    <h3>"Made and received"</h3>
  }
  <div class="bags own" tabindex="-1">
    for bag in keeping.bags { <OwnEntry bag={bag}/> }
  </div>
}

view OwnEntry(bag: OwnBag) {
  live name = bag.puzzle.name

  <div class="entry">
    <Choice source={:shelf(bag.id)} puzzle={bag.puzzle} best={bag.best()}/>
    if bag.origin != :made { <span class="badge">"Received"</span> }
    <div class="tools">
      if bag.origin == :made {
        <button
          class="ghost"
          data-tip="Edit"
          aria-label="Edit {@name}"
          on.click={commands.run(:sew(bag.id))}
        >
          <Icon name={icons.scissors}/>
        </button>
      }
      <CopyButton puzzle={bag.puzzle}/>
      if not bag.puzzle.is_draft() {
        <button
          class="ghost"
          data-tip="Share"
          aria-label="Share {@name}"
          on.click={commands.run(:show(:link(:shelf(bag.id))))}
        >
          <Icon name={icons.share_2}/>
        </button>
      }
      <button
        class="ghost"
        data-tip="Delete"
        aria-label="Delete {@name}"
        on.click={commands.ask_to_delete(bag.id, @name)}
      >
        <Icon name={icons.trash_2}/>
      </button>
    </div>
  </div>
}

view Choice(source: Source, puzzle: Puzzle, best: Int?) {
  live number = match source {
    :stock(number) => number
    :shelf(id) => puzzles.size + id
  }

  <button
    class="choice"
    aria-label={puzzle.name}
    aria-describedby="record-{@number}"
    aria-current={source == raid.source}
    on.click={commands.run(:open(source))}
  >
    <Thumbnail puzzle={puzzle}/>
    <strong>{puzzle.name}</strong>
    if not puzzle.is_draft() {
      <Stars count={best.map(tugs => stars_for(tugs, puzzle.par())) else 0}/>
    }
    <small id="record-{@number}">
      if puzzle.is_draft() { "Draft" } else { "Par {puzzle.par()}" }
      if best is some(tugs) { " · best {tugs}" }
    </small>
  </button>
}

view CopyButton(puzzle: Puzzle) {
  <button
    class="ghost"
    data-tip="Copy"
    aria-label="Copy {puzzle.name}"
    on.click={commands.run(:sew_from(puzzle))}
  >
    <Icon name={icons.copy_plus}/><span class="word">"Copy"</span>
  </button>
}

view Thumbnail(puzzle: Puzzle) {
  live seams = puzzle.seams()

  <svg class="thumbnail" viewBox="-265 10 530 550" aria-hidden="true">
    <path d={through(outline)} fill="#523830"/>
    <path d={along(@seams.stitches)} stroke="#8b9a55"/>
    for i, zipper in @seams.zippers key i {
      <path d={along(zipper.links)} stroke={tape_of(i).color}/>
    }
  </svg>
}
