// The hanging bag. All of the game's rules meet here, and nothing else can change a Bag.
import ./balance { Balance, weigh }
import ./item { Item, Motion }
import ./link { Link }
import ./pattern { outline }
import ./seams { Seams, keeps_to_gaps }
import ./settling { Settling, is_fair_count, longest_settling }
import ./stuck { Stuck }
import ./swing { Swing }
import ./tugs { Tug }
import ./tumble { propose_motions, step_seconds, steps_a_second }
import ./vector { Vector }

// An item that gets this far below the knot has fallen to the raccoon.
pub const drop_depth = 630.0

// No part of the bag is this far from the knot.
const cloth_reach = 550.0
const is_cloth_within_reach: Bool = outline.all(joint => joint.length() < cloth_reach)
claim is_cloth_within_reach and cloth_reach < drop_depth

pub type Bag {
  pub readonly seams: Seams,
  pub readonly items: List<Item>,
  pub readonly swing: Swing,
  pub readonly settling: Settling,
  pub readonly is_settled: Bool = false,
  walls: List<Link>,
  stuck: Stuck = Stuck(),
}
  claim if @is_settled { @swing.tilt == weigh(@items, @seams).lean() }
  claim @is_settled == @settling.is_over() and @settling.item_count() == @items.size
  claim @settling.steps <= 300 * steps_a_second

  // The physics never bumps into a wall that has since been opened, or misses one that has shut.
  claim identical(@walls, @seams.walls())

  // Nothing counts as out while it's still in the bag.
  claim every item in @items {
    if item.has_fallen { is_beyond_cloth(item.position) }
  }

  // Nothing is added, lost or swapped, and what's out stays out.
  claim every method { keeps_contents(old @items, @items) }

  // No move gets round the rule of gaps. `settle` is let off since it takes many steps, each of
  // which keeps the rule, and their sum isn't a straight line.
  claim every method except [settle] {
    every i in 0..@items.size { is_fair_move(@seams, (old @items)[i], @items[i]) }
  }

  // Only a tug moves an opening, or disturbs a bag that has settled.
  claim every method except [tug] {
    identical(@seams, old @seams) and (not old @is_settled or identical(self, old self))
  }

spec fn keeps_contents(before: [Item], after: [Item]) -> Bool {
  after.size == before.size and every i, item in before {
    after[i].kind == item.kind and (not item.has_fallen or after[i].has_fallen)
  }
}

pub fn Bag.new(take seams: Seams, take items: List<Item>) -> Bag {
  proved require every item in items { not item.has_fallen }
  claim identical(result.seams, seams) and identical(result.items, items)
  claim result.settling.steps == 0

  swing = hanging_still(items, seams)
  Bag { walls: seams.walls(), swing, settling: Settling(items), seams, items }
}

pub fn Bag.balance(self) -> Balance { weigh(@items, @seams) }

// The way that things fall, in the bag's own frame.
pub fn Bag.down(self) -> Vector {
  slant = Vector(F64(@swing.tilt) / 1_000_000.0, 1.0)
  slant / slant.length()
}

pub fn Bag.can_tug(self, tug: Tug) -> Bool {
  claim result
    == (@is_settled and any i, zipper in @seams.zippers {
      i == tug.zipper
        and tug.notch != zipper.notch
        and 0 <= tug.notch <= zipper.links.size - zipper.span
    })

  @is_settled and @seams.zippers.get(tug.zipper) is some(zipper) and zipper.can_slide_to(tug.notch)
}

// Returns false if the tug is refused.
pub fn Bag.tug(edit self, tug: Tug) -> Bool {
  claim result == old @can_tug(tug)
  claim if result { old @is_settled and not @is_settled } else { identical(self, old self) }
  claim if result { @settling.steps == 0 }
  claim identical(@items, old @items) and identical(@seams.stitches, old @seams.stitches)
  claim @seams.zippers.size == old @seams.zippers.size
  claim @seams.is_flipped == old @seams.is_flipped and @seams.hem_number == old @seams.hem_number
  claim every i, before in old @seams.zippers {
    identical(@seams.zippers[i].links, before.links)
      and @seams.zippers[i].span == before.span
      and @seams.zippers[i].notch
        == (if result and i == tug.zipper { tug.notch } else { before.notch })
  }

  if not @can_tug(tug) { return false }
  @seams.zippers[tug.zipper].slide_to(tug.notch)
  walls = @seams.walls()
  @stuck.note_pinches(@items, walls.filter(wall => not @walls.has(wall)))
  @walls = walls
  @is_settled = false
  @settling.start_over(@items)
  true
}

pub fn Bag.step(edit self) {
  claim identical(@seams, old @seams)
  claim if old @is_settled { identical(self, old self) }
  claim if not old @is_settled { is_fair_count(old @settling, @settling, @items) }
  claim @items.size == old @items.size
  claim every i in 0..@items.size { falls_at_drop_depth((old @items)[i], @items[i], old @down()) }

  if @is_settled { return }
  @move_items()
  lean = @balance().lean()
  @swing.step_toward(lean)
  @settling.watch(@items, not @swing.has_died_at(lean))
  @is_settled = @settling.is_over()
  if @settling.halts_items() { @items = @items.map(stopped) }
  if @settling.halts_swing() { @swing = hanging_still(@items, @seams) }
}

fn Bag.move_items(edit self) {
  proved require not @is_settled

  @stuck.release_pinches(@items, @walls)
  motions = propose_motions(@items, @seams, @walls, @down(), @stuck)
  next = move_all(@items, motions, @seams, @down())
  @stuck.note_hooks(@items, motions, next, @walls)
  @items = next
}

// Runs the bag ahead without showing it.
pub fn Bag.settle(edit self) {
  claim @is_settled

  for steps in 0..longest_settling {
    invariant @is_settled or @settling.steps >= steps
    invariant keeps_contents(old @items, @items) and identical(@seams, old @seams)
    invariant not old @is_settled or identical(self, old self)

    if @is_settled { return }
    @step()
  }
}

fn hanging_still(items: [Item], seams: Seams) -> Swing {
  Swing { tilt: weigh(items, seams).lean() }
}

fn stopped(item: Item) -> Item {
  if item.has_fallen { item } else { Item { ..item, velocity: Vector {} } }
}

// An item stays what it is, and either stays where it is or moves by the rule of gaps. It only
// falls by moving beyond the cloth, and once it has fallen it never changes.
spec fn is_fair_move(seams: Seams, before: Item, after: Item) -> Bool {
  if before.has_fallen { return identical(after, before) }
  path = Link { from: before.position, to: after.position }
  stays = identical(after.position, before.position) and not after.has_fallen
  after.kind == before.kind
    and (stays or keeps_to_gaps(seams, before.kind.width, path))
    and (not after.has_fallen or is_beyond_cloth(after.position))
}

// An item that moves has fallen just when it has got down to the raccoon.
spec fn falls_at_drop_depth(before: Item, after: Item, down: Vector) -> Bool {
  identical(after.position, before.position)
    or after.has_fallen
      == (after.position.dot(down) >= drop_depth and is_beyond_cloth(after.position))
}

spec fn is_beyond_cloth(point: Vector) -> Bool { point.dot(point) > cloth_reach * cloth_reach }

fn move_all(items: [Item], motions: [Motion], seams: Seams, down: Vector) -> List<Item> {
  claim result.size == items.size
  claim every i in 0..items.size { is_fair_move(seams, items[i], result[i]) }
  claim every i in 0..items.size { falls_at_drop_depth(items[i], result[i], down) }

  List.filled_by(items.size, i => moved(items[i], motions[i], seams, down))
}

fn moved(item: Item, motion: Motion, seams: Seams, down: Vector) -> Item {
  claim is_fair_move(seams, item, result) and falls_at_drop_depth(item, result, down)

  if item.has_fallen { return item }
  path = Link { from: item.position, to: item.position + motion.velocity * step_seconds }
  if not seams.allow(item.kind.width, path) { return Item { ..item, velocity: Vector {} } }
  Item {
    kind: item.kind,
    position: path.to,
    velocity: motion.velocity,
    angle: item.angle + motion.spin * step_seconds,
    spin: motion.spin,
    // The depth alone should be enough, but the second test holds whichever way `down` points.
    has_fallen: path.to.dot(down) >= drop_depth
      and path.to.dot(path.to) > cloth_reach * cloth_reach,
  }
}
