// The picture that a bag is sewn in. The bag hangs straight, and nothing in it falls.
import ./alterations { Handle, Tool }
import ./art/bag_art { Cloth, Rope }
import ./art/campsite { Campsite }
import ./art/item_art { ItemArt }
import ./art/paths { along, placed, through }
import ./art/zipper_art { RingArt, ZipperArt, tape_of }
import ./camera
import ./hand
import ./handles { handles_of, id_of, knob_radius, name_of, place_of }
import ./link { joints_along, links_between }
import ./needle
import ./pattern { Piece, links_of, point }
import ./puzzle { Puzzle }
import ./sewing { fault_in, fault_in_pattern }
import ./vector { Vector }
import ./workshop

fn point_in_bag(event: PointerEvent) -> Vector {
  camera.screen_to_close_up(Vector(event.x, event.y), Vector(event.width, event.height))
}

// How far right and down an arrow key goes.
fn stride_of(event: KeyEvent) -> (Int, Int)? {
  stride = if event.shift { 1 } else { 10 }
  match event.key {
    "ArrowLeft" => (-stride, 0)
    "ArrowRight" => (stride, 0)
    "ArrowUp" => (0, -stride)
    "ArrowDown" => (0, stride)
    else => none
  }
}

fn press(id: Int, at: Vector) {
  if needle.tool is none { hand.press(id, at) } else { needle.pointer_down(id, at) }
}

fn move(id: Int, at: Vector) {
  if needle.tool is none { hand.drag(id, at) } else { needle.pointer_move(id, at) }
}

pub view SewingTable() {
  // A seam that's held where it can't be sewn is left where it was, and only its handle moves.
  live pattern = if fault_in_pattern(hand.shown.pattern) is none {
    hand.shown.pattern
  } else {
    workshop.puzzle.pattern
  }

  live seams = Puzzle { ..workshop.puzzle, pattern: @pattern }.seams()

  <svg
    id="table"
    class="table"
    viewBox={camera.close_up_box}
    role="group"
    tabindex="-1"
    aria-label="The bag that's being sewn"
    class.aiming={needle.tool is not none}
    class.misplaced={fault_in(hand.shown) is not none}
    // A press gives the focus to what it chooses, and the browser mustn't then take that away.
    on.mousedown={event.prevent_default()}
    on.pointerdown={if event.button == 0 { press(event.id, point_in_bag(event)) }}
    on.pointermove={move(event.id, point_in_bag(event))}
    on.pointerup={
      if hand.is_held_by(event.id) { hand.let_go() } else { needle.pointer_up(event.id) }
    }
    on.pointercancel={
      if hand.is_held_by(event.id) { hand.put_back() } else { needle.pointer_cancel() }
    }
  >
    <Campsite is_awake={false}/>
    <Rope/>
    <Cloth stitches={@seams.stitches}/>
    for i, zipper in @seams.zippers key i {
      <ZipperArt zipper={zipper} place={F64(zipper.notch)} tape={tape_of(i)}/>
    }
    for i, item in hand.shown.items() key i {
      <g class="packed-{item.kind.name}" transform={placed(item.position)}>
        <ItemArt kind={item.kind}/>
      </g>
    }
    for i, zipper in @seams.zippers key i {
      <RingArt zipper={zipper} place={F64(zipper.notch)} tape={tape_of(i)}/>
    }
    if needle.tool is some(tool) {
      <Needle tool={tool}/>
    } else {
      for handle in handles_of(hand.shown) key id_of(handle) { <Grab handle={handle}/> }
    }
  </svg>
}

view Grab(handle: Handle) {
  live is_near_choice = handle.piece() is not none and handle.piece() == hand.chosen?.piece()

  fn press_key(event: KeyEvent) {
    if stride_of(event) is some((right, down)) {
      hand.nudge(handle, right, down)
    } else if event.key is "Enter" | " " {
      hand.choose(handle)
      if hand.is_held_by_keys { hand.let_go() } else { Window.focus("details") }
    } else if event.key is "Delete" | "Backspace" {
      hand.remove(handle)
    } else {
      return
    }

    event.prevent_default()
  }

  <g
    id={id_of(handle)}
    class="grab"
    class.chosen={hand.chosen == handle}
    class.near-choice={@is_near_choice}
    role="button"
    tabindex="0"
    aria-label={name_of(hand.shown, handle)}
    transform={place_of(hand.shown, handle).map(place => placed(place))}
    on.focus={hand.choose(handle)}
    on.blur={if hand.is_held_by_keys { hand.put_back() }}
    on.keydown={press_key(event)}
  >
    match handle {
      :item(number) => <circle
        class="mark"
        r={F64(hand.shown.contents[number].0.width) / 2.0 + 4.0}
      />
      :seam(piece) => <Course piece={hand.shown.pattern[piece]}/>
      :ring(_) => <circle class="mark" r="19"/>
      :corner(_, _) | :hem_end(_, _) => {
        <circle class="mark" r={knob_radius + 3.0}/>
        <path class="knob" d="M 0 -11 L 11 0 L 0 11 L -11 0 Z"/>
      }
    }
  </g>
}

// A seam curves inside its points, so a thread from point to point shows which are its own.
view Course(piece: Piece) {
  if piece is not :hem(_, _, _, _) {
    <path class="thread" d={through(piece.corners().map(point))}/>
  }
  <path class="glow" d={along(links_of(piece))}/>
}

view Needle(tool: Tool) {
  fn press_key(event: KeyEvent) {
    if stride_of(event) is some((right, down)) {
      needle.nudge(right, down)
    } else if event.key is "Enter" | " " {
      needle.prick()
    } else {
      return
    }

    event.prevent_default()
  }

  <g class="sketch" class.refused={not needle.would_fit}>
    if needle.spots.size >= 2 {
      <path class="line" d={along(links_between(joints_along(needle.spots.map(point))))}/>
    }
    for i, pin in needle.pins key i { <circle class="pin" r="8" transform={placed(point(pin))}/> }
    <g
      id="needle"
      role="button"
      tabindex="0"
      aria-label="Put the {tool.label().lower_ascii()} here"
      transform={placed(point(needle.spot))}
      on.keydown={press_key(event)}
    >
      if tool is :item(kind) {
        <g class="ghost-item"><ItemArt kind={kind}/></g>
        <circle class="outline" r={F64(kind.width) / 2.0 + 4.0}/>
      } else {
        <path class="outline" d="M -20 0 H -6 M 6 0 H 20 M 0 -20 V -6 M 0 6 V 20"/>
      }
    </g>
  </g>
}
