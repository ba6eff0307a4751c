// Marks where an opening should go, with a trail that leads there from its ring.
import ../zipper { Zipper }
import ./paths { placed, through }
import ./zipper_art { ring_position, stretch }

pub view HintArt(zipper: Zipper, notch: Int) {
  live step = if notch > zipper.notch { 1 } else { -1 }
  live trail = List.filled_by(
    (notch - zipper.notch).abs(),
    i => ring_position(zipper, F64(zipper.notch + @step * (i + 1))),
  )

  <g class="hint" aria-hidden="true">
    <path class="goal" d={stretch(zipper, F64(notch), F64(notch + zipper.span))}/>
    <path class="trail" d={through(@trail)}/>
    <circle r="11" transform={placed(ring_position(zipper, F64(notch)))}/>
  </g>
}
