// What goes on below the bag: the raccoon, and whatever has fallen to it.
import ./art/item_art { ItemArt }
import ./art/raccoon { Mood, Raccoon }
import ./attempt { Landing }
import ./bag { drop_depth }
import ./paw
import ./raid

const mouth_depth = 664.0
const ground_depth = 785.0

live raccoon_x = raid.attempt.waiting_place().round()

live mood: Mood = match raid.outcome {
  :feast => :delighted
  :caught => :startled
  :undecided => if raid.is_ready and paw.held is none { :waiting } else { :eager }
}

pub view Ground() {
  <g class="walker" style.translate="{@raccoon_x}px {mouth_depth}px">
    <Raccoon mood={@mood}/>
    for landing in raid.attempt.landings {
      if landing.kind != :marshmallow { continue }
      <g class="gulped" style.--from="{landing.x - @raccoon_x}px {drop_depth - mouth_depth}px">
        <ItemArt kind={landing.kind}/>
      </g>
    }
  </g>
  for landing in raid.attempt.landings {
    if landing.kind != :marshmallow { <Dropped landing={landing}/> }
  }
}

// Anything but a marshmallow glances off the raccoon, and ends up on the grass.
view Dropped(landing: Landing) {
  live aside = (if landing.x > -130.0 { -1.0 } else { 1.0 }) * F64(110 + landing.item % 3 * 25)
  live depth = ground_depth - F64(landing.kind.width) / 2.0

  <g transform="translate({landing.x + @aside} {@depth})">
    <g class="dropped" style.--from="{-@aside}px {drop_depth - @depth}px">
      <ItemArt kind={landing.kind}/>
    </g>
    if landing.kind.is_noisy { <text class="clang" y="-58">"CLANG!"</text> }
  </g>
}
