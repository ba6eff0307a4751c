// The picture that the game is played in.
import ./art/bag_art { Cloth, Rope }
import ./art/campsite { Campsite }
import ./art/item_art { ItemArt }
import ./art/paths { placed }
import ./art/zipper_art { ZipperArt, tape_of }
import ./camera
import ./puzzle { outcome_of }
import ./raid

pub view Stage() {
  <svg class="stage" viewBox={camera.view_box} role="group" aria-label="The hanging bag">
    <Campsite is_awake={outcome_of(raid.bag) == :caught}/>
    <Rope/>
    <HangingBag/>
  </svg>
}

view HangingBag() {
  <g class="bag" transform="rotate({camera.tilt_degrees(raid.bag).to_fixed(2)})">
    <Cloth stitches={raid.bag.seams.stitches}/>
    for i, zipper in raid.bag.seams.zippers key i {
      <ZipperArt zipper={zipper} place={F64(zipper.notch)} tape={tape_of(i)}/>
    }
    for i, item in raid.bag.items key i {
      if item.has_fallen { continue }
      <g class="packed-{item.kind.name}" transform={placed(item.position, item.angle.to_degrees())}>
        <ItemArt kind={item.kind}/>
      </g>
    }
  </g>
}
