// The picture that the game is played in.
import ./art/bag_art { Cloth, Rope }
import ./art/campsite { Campsite }
import ./art/hint_art { HintArt }
import ./art/item_art { ItemArt }
import ./art/paths { placed }
import ./art/zipper_art { RingArt, ZipperArt, stretch, tape_of }
import ./camera
import ./ground { Ground }
import ./puzzle { outcome_of }
import ./paw
import ./raid
import ./vector { Vector }
import ./zipper { Zipper }

fn point_in_bag(event: PointerEvent) -> Vector {
  in_scene = camera.screen_to_scene(Vector(event.x, event.y), Vector(event.width, event.height))
  camera.scene_to_bag(raid.bag, in_scene)
}

pub view Stage() {
  <svg
    class="stage"
    viewBox={camera.view_box}
    role="group"
    aria-label="The hanging bag"
    class.ready={raid.is_ready}
    class.holding={paw.held is not none}
    on.pointerdown={if event.button == 0 { paw.press(event.id, point_in_bag(event)) }}
    on.pointermove={paw.drag(event.id, point_in_bag(event))}
    on.pointerup={if paw.is_held_by(event.id) { paw.let_go() }}
    on.pointercancel={if paw.is_held_by(event.id) { paw.cancel() }}
  >
    <Campsite is_awake={outcome_of(raid.bag) == :caught}/>
    <Ground/>
    <Rope/>
    <HangingBag/>
  </svg>
}

view HangingBag() {
  <g
    class="bag"
    aria-busy={not raid.bag.is_settled}
    transform="rotate({camera.tilt_degrees(raid.bag).to_fixed(2)})"
  >
    <Cloth stitches={raid.bag.seams.stitches}/>
    for i, zipper in raid.bag.seams.zippers key i {
      <ZipperControl number={i} zipper={zipper}/>
    }
    for i, item in raid.bag.items key i {
      if item.has_fallen { continue }
      <g class="packed-{item.kind.name}" transform={placed(item.position, item.angle.to_degrees())}>
        <ItemArt kind={item.kind}/>
      </g>
    }
    if raid.marked_tug is some(tug) {
      <HintArt zipper={raid.bag.seams.zippers[tug.zipper]} notch={tug.notch}/>
    }
    for i, zipper in raid.bag.seams.zippers key i {
      <g id="ring-{i}" class="handle" class.held={paw.held == i}>
        <RingArt zipper={zipper} place={paw.place_of(i)} tape={tape_of(i)}/>
      </g>
    }
  </g>
}

view ZipperControl(number: Int, zipper: Zipper) {
  fn press_key(event: KeyEvent) {
    match event.key {
      "ArrowLeft" => paw.nudge(number, -zipper.step_toward(Vector(1, 0)))
      "ArrowRight" => paw.nudge(number, zipper.step_toward(Vector(1, 0)))
      "ArrowUp" => paw.nudge(number, -zipper.step_toward(Vector(0, 1)))
      "ArrowDown" => paw.nudge(number, zipper.step_toward(Vector(0, 1)))
      "Home" => paw.nudge(number, -zipper.last_notch())
      "End" => paw.nudge(number, zipper.last_notch())
      "Enter" | " " => paw.let_go()
      else => return
    }

    event.prevent_default()
  }

  <g
    id="zipper-{number}"
    class="zipper"
    class.held={paw.held == number}
    role="slider"
    tabindex="0"
    aria-label="The {tape_of(number).label} zipper"
    aria-valuemin="0"
    aria-valuemax={zipper.last_notch()}
    aria-valuenow={paw.notch_of(number)}
    aria-disabled={not raid.is_ready}
    on.keydown={press_key(event)}
    on.blur={if paw.is_held_by_keys() { paw.cancel() }}
  >
    <path class="track" d={stretch(zipper, 0.0, F64(zipper.links.size))}/>
    <ZipperArt zipper={zipper} place={paw.place_of(number)} tape={tape_of(number)}/>
  </g>
}
