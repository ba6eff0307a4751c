// The words and figures around the picture.
import ./art/item_art { ItemArt }
import ./art/zipper_art { tape_of }
import ./camera { tilt_degrees }
import ./item { Kind }
import ./keeping
import ./paw
import ./raid

pub view Briefing() {
  live marshmallows = raid.bag.items.filter(item => item.kind == :marshmallow)

  <section class="panel briefing" aria-label="This bag">
    <h2>
      <small>"{caption()} "</small>
      {raid.puzzle.name}
    </h2>
    <p class="tip" role="status">{tip()}</p>
    <dl>
      <div><dt>"Tugs"</dt><dd id="tugs">"{raid.attempt.tugs}"</dd></div>
      <div>
        <dt>"Par"</dt>
        <dd id="par">
          if raid.puzzle.is_draft() { "–" } else { "{raid.puzzle.par()}" }
        </dd>
      </div>
      <div>
        <dt>"Eaten"</dt>
        <dd id="eaten">"{@marshmallows.count(item => item.has_fallen)}/{@marshmallows.size}"</dd>
      </div>
    </dl>
  </section>
}

fn caption() -> Text {
  if raid.source is :stock(number) { return "Bag {number + 1}" }
  if raid.puzzle.is_draft() { return "Draft" }
  if keeping.own_bag(raid.source)?.origin is some(:received(_)) { "Received" } else { "Your bag" }
}

fn tip() -> Text {
  match raid.hint {
    none => raid.puzzle.tip
    some(:go_back) =>
      "The raccoon can't see a way from here, though there may be one. Undo, and ask again."
    some(:make(tug)) => {
      notches =
        (tug.notch - raid.bag.seams.zippers[tug.zipper].notch).abs().with_noun("notch", "notches")
      "Slide the {tape_of(tug.zipper).label} opening {notches}, to the white mark."
    }
  }
}

pub view Scales() {
  live weights = raid.bag.balance()

  <section class="panel scales" aria-label="The weight on each side">
    <p class.heavier={@weights.left > @weights.right}>
      <small>"Left "</small>"{@weights.left.with_commas()} g"
    </p>
    <svg viewBox="-40 -14 80 32" aria-hidden="true">
      <path class="fulcrum" d="M 0 2 L 10 17 H -10 Z"/>
      <path class="beam" d="M -36 0 H 36" transform="rotate({tilt_degrees(raid.bag).to_fixed(2)})"/>
    </svg>
    <p class.heavier={@weights.right > @weights.left}>
      <small>"Right "</small>"{@weights.right.with_commas()} g"
    </p>
  </section>
}

// A narrow window has no room for this panel, and shows the list in a dialog.
pub view PackingPanel() {
  <section class="panel packing" aria-label="What was packed"><PackingList/></section>
}

pub view PackingList() {
  live kinds = Kind.all.filter(kind => raid.puzzle.contents.any(packed => packed.0 == kind))

  <ul>
    for kind in @kinds {
      <li>
        <svg viewBox="-43 -43 86 86" aria-hidden="true"><ItemArt kind={kind}/></svg>
        <p>
          "{kind.label} "
          <small class.noisy={kind.is_noisy}>
            "{Int(kind.grams).with_commas()} g · {remark(kind)}"
          </small>
        </p>
      </li>
    }
  </ul>
}

fn remark(kind: Kind) -> Str {
  if paw.held is some(held) and kind.width > raid.bag.seams.zippers[held].opening_length() {
    return "too wide for this"
  }

  if kind.is_noisy { return "noisy, keep it in" }
  if kind == :marshmallow { "get them all" } else { "quiet, may fall" }
}
