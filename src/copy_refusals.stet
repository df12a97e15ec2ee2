// The code and the words for each reason that a copy can't be planned.
import error { Sentence }
import ./remap { AmbiguousSignal, BadChoice, PositionsMerged, TooFewSlots }

pub fn bad_choice(choice: BadChoice) -> error.Error {
  match choice {
    :unused(from) => {
      error.conflict("the routine doesn't use position {from}", code: "position_unused")
    }
    :undefined(to) => error.conflict("the target cell has no position {to}", code: "slot_undefined")
  }
}

pub fn ambiguous_signal(twins: AmbiguousSignal) -> error.Error {
  whose: Sentence = if twins.is_in_target { "the target cell's" } else { "the routine's" }
  numbers = with_commas(twins.numbers, number => "{number}")
  error.conflict(
    "{whose} {twins.kind}s {numbers} have the same name, so nobody can tell which is wired",
    code: "ambiguous_signal",
  )
}

pub fn positions_merged(merged: PositionsMerged) -> error.Error {
  PositionsMerged { first, second, to } = merged
  error.conflict(
    "positions {first} and {second} don't match, but would share the target cell's position {to}",
    code: "positions_merged",
  )
}

pub fn too_few_slots(few: TooFewSlots) -> error.Error {
  shortages = with_commas(few.shortages, short => {
    "{short.kind}s ({short.needed} needed, {short.free} free)"
  })

  error.conflict("too few free slots: {shortages}", code: "too_few_slots")
}

fn with_commas<T>(items: [T], describe: fn(T) -> Sentence) -> Sentence {
  var all: Sentence = ""
  for index, item in items {
    all = if index == 0 { describe(item) } else { "{all}, {describe(item)}" }
  }

  all
}
