// The picture that a bag is sewn in. The bag hangs straight, and nothing in it falls.
import ./art/bag_art { Cloth, Rope }
import ./art/campsite { Campsite }
import ./art/item_art { ItemArt }
import ./art/paths { placed }
import ./art/zipper_art { RingArt, ZipperArt, tape_of }
import ./camera
import ./pattern { sew }
import ./workshop

pub view SewingTable() {
  live seams = sew(workshop.puzzle.pattern)

  <svg
    class="table"
    viewBox={camera.close_up_box}
    role="group"
    aria-label="The bag that's being sewn"
  >
    <Campsite is_awake={false}/>
    <Rope/>
    <Cloth stitches={@seams.stitches}/>
    for i, zipper in @seams.zippers key i {
      <ZipperArt zipper={zipper} place={F64(zipper.notch)} tape={tape_of(i)}/>
    }
    for i, item in workshop.puzzle.items() key i {
      <g class="packed-{item.kind.name}" transform={placed(item.position)}>
        <ItemArt kind={item.kind}/>
      </g>
    }
    for i, zipper in @seams.zippers key i {
      <RingArt zipper={zipper} place={F64(zipper.notch)} tape={tape_of(i)}/>
    }
  </svg>
}
