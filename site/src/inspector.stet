// The controls for whatever has been chosen in the bag.
import icons { Icon }
import ./alterations { Handle, with_extra_corner, with_opening }
import ./hand
import ./handles { name_of, zipper_of }
import ./pattern { hem_place }
import ./workshop
import ./zipper { Zipper }

pub view Inspector(handle: Handle) {
  // A point or a ring stands for its whole seam.
  live whole = handle.piece().map(piece => Handle.seam(piece)) else handle
  live is_hem = handle.piece() == hem_place(workshop.puzzle.pattern)

  <div class="heading">
    <h3>{name_of(workshop.puzzle, @whole)}</h3>
    if handle.piece() is some(piece) and not @is_hem {
      <button
        aria-label="Add a point"
        on.click={_ = workshop.revise(with_extra_corner(workshop.puzzle, piece))}
      >
        "+ Point"
      </button>
      <button
        aria-label="Remove this point"
        disabled={handle is not :corner(_, _)}
        on.click={hand.remove(handle)}
      >
        "− Point"
      </button>
    }
    if not @is_hem {
      <button aria-label="Remove" data-tip="Remove" on.click={hand.remove(@whole)}>
        <Icon name={icons.trash_2}/>
        if handle is :item(_) { "Remove" }
      </button>
    }
  </div>
  if handle.piece() is some(piece) and zipper_of(hand.shown.pattern[piece]) is some(zipper) {
    <Opening piece={piece} zipper={zipper}/>
  } else {
    <p>"Drag it to move it, or use the arrows and then Enter."</p>
  }
}

view Opening(piece: Int, zipper: Zipper) {
  fn set(span: Size, notch: Int) {
    _ = workshop.revise(with_opening(workshop.puzzle, piece, span, notch))
  }

  <div class="opening">
    <div role="group" aria-label="Opening">
      <small>"Opening"</small>
      for span in 2..=4 {
        <button
          aria-label="An opening of {span} links"
          aria-pressed={zipper.span == span}
          on.click={set(span, zipper.notch)}
        >
          "{span}"
        </button>
      }
    </div>
    <div role="group" aria-label="Starting notch">
      <small>"Notch"</small>
      <button aria-label="Start a notch earlier" on.click={set(zipper.span, zipper.notch - 1)}>
        "−"
      </button>
      <output id="notch">"{zipper.notch}"</output>
      <button aria-label="Start a notch later" on.click={set(zipper.span, zipper.notch + 1)}>
        "+"
      </button>
    </div>
  </div>
}
