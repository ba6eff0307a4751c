// Wraps a whole bag up as text for a link, and unwraps one. Anyone can write such a text, so
// nothing in it is believed until it has been checked.
import codec
import json
import ./puzzle { Puzzle }
import ./sewing { Fault, fault_in }
import ./trial { has_true_par }

const label = "bag-"

pub type Refusal = unreadable | faulty(Fault) | false_par

pub fn Refusal.reason(self) -> Text {
  match self {
    :unreadable => "That link is cut short or damaged, so its bag can't be opened."
    :faulty(fault) => "That link's bag breaks a rule, so it can't be opened. {fault.reason}"
    :false_par => "That link's par can't be confirmed, so its bag can't be opened."
  }
}

// Returns none for a draft, or for any other bag that wouldn't be accepted.
pub fn wrap(puzzle: Puzzle) -> Text? {
  claim (result is not none) == (fault_in(puzzle) is none and has_true_par(puzzle))
  claim if result is some(text) { text == written(puzzle) }

  if fault_in(puzzle) is not none or not has_true_par(puzzle) { return none }
  written(puzzle)
}

pub fn unwrap(text: Str) -> Puzzle fails Refusal {
  claim succeeds == (read_back(text) is some(it) and fault_in(it) is none and has_true_par(it))
  claim if succeeds { fault_in(result) is none and has_true_par(result) }
  claim if succeeds { read_back(text) == result }

  puzzle = read_back(text) else fail Refusal.unreadable
  if fault_in(puzzle) is some(fault) { fail Refusal.faulty(fault) }
  if not has_true_par(puzzle) { fail Refusal.false_par }
  puzzle
}

fn written(puzzle: Puzzle) -> Text { label + codec.base64_url(json.encode(puzzle)) }

fn read_back(text: Str) -> Puzzle? {
  bytes = try codec.from_base64_exact(try text.strip_prefix(label), codec.base64_url_safe)
  json.try_decode<Puzzle>(try bytes.utf8())
}
