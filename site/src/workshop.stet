// The state of the workshop: which bag is on the bench, and what can be undone. Each edit is saved
// as it's made.
import extra/undo
import ./keeping
import ./puzzle { Puzzle }
import ./sewing { fault_in }
import ./trial { checked_flip }

pub const empty_bag = Puzzle {
  name: "My bag",
  tip: "",
  pattern: [:hem(3, 0, -8, 8)],
  contents: [],
  route: [],
}

var bench: Int? = none

// Why the last thing that the maker asked for was refused.
var complaint: Text? = none

// The history outlasts a try, and leads up to one form of one bag. It's of no use once that bag has
// been changed in another tab.
var history = undo.History<Puzzle>.new()
var left_as: (Int, Puzzle)? = none

// What's in the two fields, until it's saved.
var typed_name: Text? = none
var typed_tip: Text? = none

live on_bench = @bench.map(id => keeping.puzzle_of(:shelf(id))) else none
pub live id: Int? = if @on_bench is none { none } else { @bench }
pub live is_open = @id is not none
pub live puzzle = @on_bench else empty_bag

live is_history_fresh =
  @left_as is some((owner, form)) and owner == @id and form == @puzzle.as_draft()

pub live can_undo = @is_history_fresh and @history.can_undo()
pub live can_redo = @is_history_fresh and @history.can_redo()

pub live name = @typed_name else @puzzle.name
pub live tip = @typed_tip else @puzzle.tip
live as_typed = Puzzle { ..@puzzle, name: @name.trim(), tip: @tip.trim() }
live is_typing = @typed_name is not none or @typed_tip is not none

pub live refusal: Text? = if @is_typing and fault_in(@as_typed) is some(fault) {
  fault.reason
} else {
  @complaint
}

pub fn open(own_id: Int) {
  @bench = own_id
  @complaint = none
}

pub fn close() { @bench = none }
pub fn refuse(reason: Str) { @complaint = reason }
pub fn forget_refusal() { @complaint = none }

// Returns false if the edit is refused, and then the bag is as it was.
pub fn revise(form: Puzzle) -> Bool {
  own_id = @id else return false
  before = @puzzle
  @complaint = none
  if form.as_draft() == before.as_draft() { return true }
  if not @is_history_fresh { @history.clear() }
  if keeping.revise(own_id, form) is some(fault) {
    refuse(fault.reason)
    return false
  }

  @history.record(before)
  @left_as = (own_id, form.as_draft())
  true
}

// Unlike other edits, this brings its route along.
pub fn flip() {
  before = @puzzle
  form = checked_flip(before)
  if not @is_history_fresh { @history.clear() }
  @history.record(before)
  set_form(form)
  if form.is_draft() and not before.is_draft() {
    refuse("Your win doesn't work flipped, so this is a draft. Win it again, or undo.")
  }
}

pub fn take_back() {
  if not @can_undo { return }
  var form = copy @puzzle
  @history.undo(edit form)
  set_form(form)
}

// Undoing an edit loses any par that was won after it, so there has to be a way forward again.
pub fn do_again() {
  if not @can_redo { return }
  var form = copy @puzzle
  @history.redo(edit form)
  set_form(form)
}

fn set_form(form: Puzzle) {
  own_id = @id else return
  keeping.set_form(own_id, form)
  @left_as = (own_id, form.as_draft())
  @complaint = none
}

pub fn type_name(text: Str) {
  @typed_name = text
  @complaint = none
}

pub fn type_tip(text: Str) {
  @typed_tip = text
  @complaint = none
}

// Returns false if what was typed is refused.
pub fn finish_typing() -> Bool {
  if not @is_typing { return true }
  form = @as_typed
  @typed_name = none
  @typed_tip = none
  revise(form)
}
