// The picture that a bag is sewn in. The bag hangs straight, and nothing in it falls.
import ./alterations { Tool }
import ./art/bag_art { Cloth, Rope }
import ./art/campsite { Campsite }
import ./art/item_art { ItemArt }
import ./art/paths { along, placed }
import ./art/zipper_art { RingArt, ZipperArt, tape_of }
import ./camera
import ./link { joints_along, links_between }
import ./needle
import ./pattern { point, sew }
import ./vector { Vector }
import ./workshop

fn point_in_bag(event: PointerEvent) -> Vector {
  camera.screen_to_close_up(Vector(event.x, event.y), Vector(event.width, event.height))
}

// How far right and down an arrow key goes.
fn stride_of(event: KeyEvent) -> (Int, Int)? {
  stride = if event.shift { 1 } else { 10 }
  match event.key {
    "ArrowLeft" => (-stride, 0)
    "ArrowRight" => (stride, 0)
    "ArrowUp" => (0, -stride)
    "ArrowDown" => (0, stride)
    else => none
  }
}

pub view SewingTable() {
  live seams = sew(workshop.puzzle.pattern)

  <svg
    class="table"
    viewBox={camera.close_up_box}
    role="group"
    aria-label="The bag that's being sewn"
    class.aiming={needle.tool is not none}
    on.mousedown={event.prevent_default()}
    on.pointerdown={
      if event.button == 0 and needle.tool is not none {
        needle.pointer_down(event.id, point_in_bag(event))
      }
    }
    on.pointermove={
      if needle.tool is not none { needle.pointer_move(event.id, point_in_bag(event)) }
    }
    on.pointerup={needle.pointer_up(event.id)}
    on.pointercancel={needle.pointer_cancel()}
  >
    <Campsite is_awake={false}/>
    <Rope/>
    <Cloth stitches={@seams.stitches}/>
    for i, zipper in @seams.zippers key i {
      <ZipperArt zipper={zipper} place={F64(zipper.notch)} tape={tape_of(i)}/>
    }
    for i, item in workshop.puzzle.items() key i {
      <g class="packed-{item.kind.name}" transform={placed(item.position)}>
        <ItemArt kind={item.kind}/>
      </g>
    }
    for i, zipper in @seams.zippers key i {
      <RingArt zipper={zipper} place={F64(zipper.notch)} tape={tape_of(i)}/>
    }
    if needle.tool is some(tool) { <Needle tool={tool}/> }
  </svg>
}

view Needle(tool: Tool) {
  fn press_key(event: KeyEvent) {
    if stride_of(event) is some((right, down)) {
      needle.nudge(right, down)
    } else if event.key is "Enter" | " " {
      needle.prick()
    } else {
      return
    }

    event.prevent_default()
  }

  <g class="sketch" class.refused={not needle.would_fit}>
    if needle.spots.size >= 2 {
      <path class="line" d={along(links_between(joints_along(needle.spots.map(point))))}/>
    }
    for i, pin in needle.pins key i { <circle class="pin" r="8" transform={placed(point(pin))}/> }
    <g
      id="needle"
      role="button"
      tabindex="0"
      aria-label="Put the {tool.label().lower_ascii()} here"
      transform={placed(point(needle.spot))}
      on.keydown={press_key(event)}
    >
      if tool is :item(kind) {
        <g class="ghost-item"><ItemArt kind={kind}/></g>
        <circle class="outline" r={F64(kind.width) / 2.0 + 4.0}/>
      } else {
        <path class="outline" d="M -20 0 H -6 M 6 0 H 20 M 0 -20 V -6 M 0 6 V 20"/>
      }
    </g>
  </g>
}
