// Works out how a routine is copied into another cell. Nothing here reads or saves anything.
import ./names
import ./slots { Definition, Kilograms, Kind, Layout, Number, Pose, Slot }
import ./steps { Step, first_use, used_slots }

// Each slot that the routine uses in its source is in `reused` or in `assigned`, with its number in
// the target. `added` has the target's slots that the copy fills.
pub data Plan {
  steps: List<Step>,
  reused: Map<Slot, Reuse>,
  assigned: Map<Slot, Number>,
  added: Map<Slot, Definition>,
}

// Why a copy takes a slot that the target already has.
pub type ReusedBy = choice | link | match
pub data Reuse { number: Number, by: ReusedBy }

// A programmer may name the target's position to use, or ask for a new one.
pub type Choice = reuse(Number) | separate

// What comes before a match, for the source's positions. A link has the target's number.
pub data Guide { choices: Map<Number, Choice> = Map(), links: Map<Number, Number> = Map() }

// A choice for a position that the routine doesn't use, or of one that the target doesn't have.
pub type BadChoice = unused(Number) | undefined(Number)

pub data Shortage { kind: Kind, needed: Int, free: Int }
pub data TooFewSlots { shortages: List<Shortage> }

// Signals that match each other. They're the target's, or else ones that the routine uses.
pub data AmbiguousSignal { kind: Kind, numbers: List<Number>, is_in_target: Bool }

// Two of the routine's positions that don't match, and the target's that both would go to.
pub data PositionsMerged { first: Number, second: Number, to: Number }

pub fn plan(steps: [Step], source: Layout, target: Layout, guide: Guide) -> Plan {
  require steps.all(step => step.slot() is not some(slot) or source.definitions.has(slot))
  require guide.links.all((_, to) => target.definitions.has(Slot { kind: :position, number: to }))

  // A copy only fills slots that the cell has, and that are free.
  claim if succeeds {
    every slot, _ in result.added { is_free(target, slot) }
  }

  // It has the same steps in the same order. Each has a slot that matches the original's, or else
  // one of the target's that the guide names for it.
  claim if succeeds {
    result.steps.size == steps.size and every i in 0..steps.size {
      does_the_same(steps[i], source, result.steps[i], target, result.added, guide)
    }
  }

  // The robot never goes to one place where the original went to two different ones.
  claim if succeeds {
    every i in 0..steps.size {
      every j in 0..steps.size {
        if result.steps[i] is :move(a)
            and result.steps[j] is :move(b)
            and a.position == b.position {
          steps[i].slot() is some(one)
            and steps[j].slot() is some(other)
            and (one == other or matches(source.definitions[one], source.definitions[other]))
        }
      }
    }
  }

  // Only a choice or a link takes a step into a position that was kept separate.
  claim if succeeds {
    every i in 0..steps.size {
      if result.steps[i] is :move(to) and target.separate.has(to.position) {
        steps[i].slot() is some(from) and is_guided_to(from, to.position, guide)
      }
    }
  }

  // It adds nothing that the cell has a match for, unless that's to be kept separate.
  claim if succeeds {
    every to, definition in result.added {
      not has_match(target, definition) or is_added_separately(to, result.assigned, guide)
    }
  }

  // Each slot that the steps use is either reused or assigned, and no other is.
  claim if succeeds {
    every slot: Slot {
      (result.reused.has(slot) or result.assigned.has(slot))
          == steps.any(step => step.slot() == slot)
        and not (result.reused.has(slot) and result.assigned.has(slot))
    }
  }

  // Those are the numbers that the copied steps have.
  claim if succeeds {
    every i in 0..steps.size { is_remapped(steps[i], result.steps[i], result) }
  }

  // A slot goes by its choice, or else its link, or else the lowest match, or else is assigned.
  claim if succeeds {
    every slot, reuse in result.reused {
      goes_to(slot, reuse.number, source, target, guide) and reuse.by == reason_for(slot, guide)
    }
  }

  claim if succeeds {
    every slot, _ in result.assigned { needs_slot(slot, source, target, guide) }
  }

  // An assigned slot gets the source's definition.
  claim if succeeds {
    every from, number in result.assigned {
      source.definitions.get(from) is some(wanted)
        and result.added.get(Slot { kind: from.kind, number }) == wanted
    }
  }

  // No two slots share a new one, even if they're identical.
  claim if succeeds { are_free_and_distinct(result.assigned, target) }

  // It only fills slots that its steps use.
  claim if succeeds {
    every slot, _ in result.added { result.steps.any(step => step.slot() == slot) }
  }

  // It takes the lowest free numbers, in the order that the steps first use them.
  claim if succeeds { skips_no_free_slot(result.assigned, target) }
  claim if succeeds {
    every a, a_number in result.assigned {
      every b, b_number in result.assigned {
        if a.kind == b.kind and a_number < b_number { first_use(steps, a) < first_use(steps, b) }
      }
    }
  }

  // It never guesses which signal to drive, since one that it reuses is the only match.
  claim if succeeds {
    every slot, reuse in result.reused {
      slot.kind is :position | :tool or every other, held in target.definitions {
        if matches(held, source.definitions[slot]) { other.number == reuse.number }
      }
    }
  }

  // It's refused for the first of these that applies, and for nothing else.
  spec is_unused = has_unused_choice(used_slots(steps), guide)
  spec is_badly_chosen = is_unused or has_undefined_choice(target, guide)
  spec is_ambiguous = has_ambiguous(used_slots(steps), source, target)
  spec is_merged = has_merged(used_slots(steps), source, target, guide)
  spec is_short = Kind.all.any(kind => {
    count_needed(used_slots(steps), source, target, guide, kind) > count_free(target, kind)
  })

  claim (fails BadChoice.unused(_)) == is_unused
  claim (fails BadChoice) == is_badly_chosen
  claim (fails AmbiguousSignal) == (not is_badly_chosen and is_ambiguous)
  claim (fails PositionsMerged) == (not is_badly_chosen and not is_ambiguous and is_merged)
  claim fails == (is_badly_chosen or is_ambiguous or is_merged or is_short)

  used = used_slots(steps)
  check_choices(used, target, guide)
  reused = find_reused(used, source, target, guide)
  proof merges_agree(used, reused, source, target, guide)
  check_unmerged(reused, source)
  prove every slot, reuse in reused {
    target.definitions.has(Slot { kind: slot.kind, number: reuse.number })
  }

  prove every slot, reuse in reused {
    holds_match(target, Slot { kind: slot.kind, number: reuse.number }, source.definitions[slot])
      or is_guided_to(slot, reuse.number, guide)
  }

  unmatched = used.filter(slot => not reused.has(slot))
  prove every kind: Kind {
    unmatched.count(slot => slot.kind == kind) == count_needed(used, source, target, guide, kind)
  } by {
    count_same(
      used,
      slot => slot.kind == kind and not reused.has(slot),
      slot => slot.kind == kind and needs_slot(slot, source, target, guide),
    )
  }

  // This step makes the proof of the numbers' order quick.
  prove every i in 0..unmatched.size {
    every j in 0..i {
      first_use(steps, unmatched[j]) < first_use(steps, unmatched[i])
    }
  }

  assigned = assign_free(unmatched, target)
  added = definitions_for(assigned, source)
  copied = steps.map(step => renumbered(step, reused, assigned))

  // Each copied step has either a slot that the target had, or a new one that it didn't.
  prove every i in 0..steps.size {
    differ_only_in_number(steps[i], copied[i])
      and if steps[i].slot() is some(from) {
        copied[i].slot() is some(to)
          and to.kind == from.kind
          and if reused.get(from) is some(reuse) {
            to.number == reuse.number and target.definitions.has(to)
          } else {
            assigned.get(from) == to.number
              and added.get(to) == source.definitions.get(from)
              and not target.definitions.has(to)
          }
      } else {
        copied[i].slot() is none
      }
  }

  // So two positions can only share a slot if both were reused, and then they match.
  prove every a, one in reused {
    every b, other in reused {
      if a != b and a.kind == :position and b.kind == :position and one.number == other.number {
        not are_different_positions(a, b, source)
          and matches(source.definitions[a], source.definitions[b])
      }
    }
  }

  prove every i in 0..steps.size {
    if copied[i] is :move(to) {
      steps[i].slot() is some(from)
        and from.kind == :position
        and if target.definitions.has(Slot { kind: :position, number: to.position }) {
          reused.get(from)?.number == to.position
        } else {
          assigned.get(from) == to.position
        }
    }
  }

  Plan { steps: copied, reused, assigned, added }
}

// What each newly assigned slot of the target's is filled with.
fn definitions_for(assigned: Map<Slot, Number>, source: Layout) -> Map<Slot, Definition> {
  proved require every slot, number in assigned {
    source.definitions.has(slot) and every other, its_number in assigned {
      other == slot or other.kind != slot.kind or its_number != number
    }
  }

  claim every from, number in assigned {
    result.get(Slot { kind: from.kind, number }) == source.definitions.get(from)
  }

  claim every to, _ in result {
    any from, number in assigned { to == Slot { kind: from.kind, number } }
  }

  var added = Map<Slot, Definition>()
  for slot, number in assigned {
    invariant every from, to in assigned {
      _rest.has(from)
        or added.get(Slot { kind: from.kind, number: to }) == source.definitions.get(from)
    }

    added[Slot { kind: slot.kind, number }] = source.definitions[slot]
  }

  added
}

fn renumbered(step: Step, reused: Map<Slot, Reuse>, assigned: Map<Slot, Number>) -> Step {
  slot = step.slot() else return step
  step.with_number(reused.get(slot)?.number else assigned[slot])
}

fn check_choices(used: [Slot], target: Layout, guide: Guide) {
  claim (fails BadChoice.unused(_)) == has_unused_choice(used, guide)
  claim fails == (has_unused_choice(used, guide) or has_undefined_choice(target, guide))

  in_use = Set.of(used)
  for from, _ in guide.choices {
    if not in_use.has(Slot { kind: :position, number: from }) { fail BadChoice.unused(from) }
  }

  for _, choice in guide.choices {
    if choice is :reuse(to) and not target.definitions.has(Slot { kind: :position, number: to }) {
      fail BadChoice.undefined(to)
    }
  }
}

// Returns where each of the `used` slots goes, unless it needs a new one.
fn find_reused(used: [Slot], source: Layout, target: Layout, guide: Guide) -> Map<Slot, Reuse> {
  require used.all(slot => source.definitions.has(slot))
  proved require every i in 0..used.size {
    every j in 0..i { used[j] != used[i] }
  }

  claim fails == has_ambiguous(used, source, target)
  claim if succeeds {
    every slot in used { result.has(slot) != needs_slot(slot, source, target, guide) }
  }

  claim if succeeds {
    every slot, reuse in result {
      used.has(slot)
        and goes_to(slot, reuse.number, source, target, guide)
        and reuse.by == reason_for(slot, guide)
    }
  }

  matched = find_matches(used, source, target)
  var reused = Map<Slot, Reuse>()
  for index, slot in used {
    invariant every done in used[..index] {
      reused.get(done) == guide.reuse_for(done, matched.get(done))
    }

    invariant every done, _ in reused { used[..index].has(done) }

    if guide.reuse_for(slot, matched.get(slot)) is some(reuse) { reused[slot] = reuse }
  }

  reused
}

fn Guide.reuse_for(self, slot: Slot, lowest_match: Number?) -> Reuse? {
  if slot.kind == :position {
    match @choices.get(slot.number) {
      some(:reuse(number)) => return Reuse { number, by: :choice }
      some(:separate) => return none
      none => if @links.get(slot.number) is some(number) { return Reuse { number, by: :link } }
    }
  }

  Reuse { number: try lowest_match, by: :match }
}

// Fails if two positions that don't match would share a slot.
fn check_unmerged(reused: Map<Slot, Reuse>, source: Layout) {
  require reused.all((slot, _) => source.definitions.has(slot))
  claim succeeds == are_unmerged(reused, source)

  var first_in = Map<Number, Slot>()
  for slot, reuse in reused {
    invariant every number, first in first_in {
      first.kind == :position and reused.get(first)?.number == number
    }

    invariant every done, its in reused {
      _rest.has(done)
        or done.kind != :position
        or (first_in.get(its.number) is some(first)
          and (first == done or matches(source.definitions[first], source.definitions[done])))
    }

    if slot.kind != :position { continue }
    first = first_in.get_or_insert(reuse.number, slot)
    if first != slot and not is_match(source.definitions[first], source.definitions[slot]) {
      fail PositionsMerged { first: first.number, second: slot.number, to: reuse.number }
    }
  }
}

// Returns the target's number for each of the `used` slots that it has a match for.
fn find_matches(used: [Slot], source: Layout, target: Layout) -> Map<Slot, Number> {
  require used.all(slot => source.definitions.has(slot))
  proved require every i in 0..used.size {
    every j in 0..i { used[j] != used[i] }
  }

  claim fails == has_ambiguous(used, source, target)
  claim if succeeds {
    every slot in used {
      result.has(slot) == has_match(target, source.definitions[slot])
    }
  }

  claim if succeeds {
    every slot, _ in result { used.has(slot) }
  }

  claim if succeeds {
    every slot, number in result { is_lowest_match(slot, number, source, target) }
  }

  existing = by_identity(target)
  var matched = Map<Slot, Number>(), signals = Set<Identity>()
  for index, slot in used {
    invariant every done, number in matched { is_lowest_match(done, number, source, target) }
    invariant every done in used[..index] {
      matched.has(done) or not has_match(target, source.definitions[done])
    }

    invariant not has_ambiguous(used[..index], source, target)
    invariant every done in used[..index] { identity(source.definitions[done]) returns _ }
    invariant every key: Identity {
      signals.has(key)
        == (key.kind is :input | :output
          and any done in used[..index] { identity(source.definitions[done]) == key })
    }

    wanted = source.definitions[slot]
    key = identity(wanted)
    prove every other, held in target.definitions {
      is_separate(target, other) or matches(held, wanted) == (identity(held) == key)
    }

    prove every done in used[..index] {
      done != slot
        and holds_match(source, done, wanted) == (identity(source.definitions[done]) == key)
        and holds_match(source, slot, source.definitions[done]) == holds_match(source, done, wanted)
    }

    if slot.kind is :input | :output {
      if existing.get(key) is some(span) and span.lowest < span.highest {
        numbers = numbers_of(key, target.definitions.keys(), target)
        fail AmbiguousSignal { kind: slot.kind, numbers, is_in_target: true }
      }

      if not signals.add(key) {
        numbers = numbers_of(key, used, source)
        fail AmbiguousSignal { kind: slot.kind, numbers, is_in_target: false }
      }
    }

    if existing.get(key) is some(span) {
      prove is_lowest_match(slot, span.lowest, source, target)
      matched[slot] = span.lowest
    }
  }

  matched
}

fn numbers_of(key: Identity, slots: [Slot], layout: Layout) -> List<Number> {
  slots
    .filter(slot => slot.kind == key.kind and identity(layout.definitions[slot]) == key)
    .map(slot => slot.number)
    .sorted()
}

// Gives each of the `unmatched` slots a free number in the target.
fn assign_free(unmatched: [Slot], target: Layout) -> Map<Slot, Number> {
  proved require every i in 0..unmatched.size {
    every j in 0..i { unmatched[j] != unmatched[i] }
  }

  claim fails == Kind.all.any(kind => {
    unmatched.count(slot => slot.kind == kind) > count_free(target, kind)
  })

  claim if succeeds {
    every slot: Slot { result.has(slot) == unmatched.has(slot) }
  }

  claim if succeeds { are_free_and_distinct(result, target) }
  claim if succeeds { skips_no_free_slot(result, target) }
  claim if succeeds { keeps_order(result, unmatched) }

  var assigned = Map<Slot, Number>(), shortages = List<Shortage>()
  for done, kind in Kind.all {
    invariant shortages.is_empty() == Kind.all[..done].all(
      each_kind => unmatched.count(slot => slot.kind == each_kind) <= count_free(target, each_kind)
    )
    invariant are_free_and_distinct(assigned, target)
    invariant skips_no_free_slot(assigned, target)
    invariant keeps_order(assigned, unmatched)
    invariant every slot, _ in assigned { unmatched.has(slot) and Int(slot.kind) < done }
    invariant not shortages.is_empty()
      or every slot in unmatched { Int(slot.kind) >= done or assigned.has(slot) }

    needy = unmatched.filter(slot => slot.kind == kind)
    free = free_numbers(target, kind)
    if needy.size > free.size {
      shortages.push(Shortage { kind, needed: needy.size, free: free.size })
      continue
    }

    for index, slot in needy {
      invariant are_free_and_distinct(assigned, target)
      invariant every other, number in assigned {
        unmatched.has(other)
          and Int(other.kind) <= done
          and (other.kind != kind or free[..index].has(number))
      }

      invariant not shortages.is_empty()
        or every other in unmatched { Int(other.kind) >= done or assigned.has(other) }
      invariant every i in 0..index { assigned.get(needy[i]) == free[i] }
      invariant every i in index..needy.size { not assigned.has(needy[i]) }
      invariant skips_no_free_slot(assigned, target)
      invariant keeps_order(assigned, unmatched)

      assigned[slot] = free[index]
    }
  }

  if not shortages.is_empty() { fail TooFewSlots { shortages } }
  assigned
}

// Whether the two are the same thing. A copy still passes over a match that was kept separate.
pub fn is_match(a: Definition, b: Definition) -> Bool {
  claim result == matches(a, b)

  identity(a) == identity(b)
}

// Two definitions match if these are equal. A slot's number is no part of it.
data Identity { kind: Kind, name_key: Text, pose: Pose? = none, payload_kg: Kilograms? = none }

fn identity(definition: Definition) -> Identity {
  (kind, name_key) = (definition.kind(), names.key(definition.name()))
  match definition {
    :position(position) => Identity { kind, name_key, pose: position.pose }
    :tool(tool) => Identity { kind, name_key, pose: tool.offset, payload_kg: tool.payload_kg }
    :input(_) | :output(_) => Identity { kind, name_key }
  }
}

// The first and last of the slots that hold the same thing.
data Span { lowest: Number, highest: Number }

// Leaves out the positions that were kept separate.
fn by_identity(layout: Layout) -> Map<Identity, Span> {
  claim every slot, held in layout.definitions {
    is_separate(layout, slot) or (identity(held) returns _ and result.has(identity(held)))
  }

  claim every key, span in result {
    layout.definitions.get(Slot { kind: key.kind, number: span.lowest }) is some(first)
      and identity(first) == key
      and not is_separate(layout, Slot { kind: key.kind, number: span.lowest })
      and layout.definitions.get(Slot { kind: key.kind, number: span.highest }) is some(last)
      and identity(last) == key
  }

  claim every slot, held in layout.definitions {
    is_separate(layout, slot)
      or (result.get(identity(held)) is some(span) and span.lowest <= slot.number <= span.highest)
  }

  var spans = Map<Identity, Span>()
  for slot, definition in layout.definitions {
    if slot.kind == :position and layout.separate.has(slot.number) { continue }
    alone = Span { lowest: slot.number, highest: slot.number }
    edit span = spans.get_or_insert(identity(definition), alone)
    span.lowest = min(span.lowest, slot.number)
    span.highest = max(span.highest, slot.number)
  }

  spans
}

// From the lowest up.
fn free_numbers(layout: Layout, kind: Kind) -> List<Number> {
  claim result.size == count_free(layout, kind)
  claim every number: Number { result.has(number) == is_free(layout, Slot { kind, number }) }
  claim every i in 0..result.size {
    every j in 0..i { result[j] < result[i] }
  }

  var free = List<Number>()
  for number in 1..layout.capacity.of(kind) + 1 {
    if not layout.definitions.has(Slot { kind, number }) { free.push(number) }
  }

  free
}

// ## What the claims mean
// These are worded from the spec, and not from the code above. They share `names.key`, `Step.slot`
// and `Capacity.of` with it, which have tests of their own.

spec fn matches(a: Definition, b: Definition) -> Bool {
  match (a, b) {
    (:position(x), :position(y)) => names.key(x.name) == names.key(y.name) and x.pose == y.pose
    (:tool(x), :tool(y)) => {
      names.key(x.name) == names.key(y.name)
        and x.offset == y.offset
        and x.payload_kg == y.payload_kg
    }
    (:input(x), :input(y)) | (:output(x), :output(y)) => names.key(x.name) == names.key(y.name)
    else => false
  }
}

spec fn holds_match(cell: Layout, slot: Slot, wanted: Definition) -> Bool {
  cell.definitions.get(slot) is some(held) and matches(held, wanted)
}

spec fn is_separate(cell: Layout, slot: Slot) -> Bool {
  slot.kind == :position and cell.separate.has(slot.number)
}

// Whether a copy may take the slot as a match.
spec fn offers_match(cell: Layout, slot: Slot, wanted: Definition) -> Bool {
  holds_match(cell, slot, wanted) and not is_separate(cell, slot)
}

spec fn has_match(cell: Layout, wanted: Definition) -> Bool {
  any slot, _ in cell.definitions { offers_match(cell, slot, wanted) }
}

spec fn is_lowest_match(slot: Slot, number: Number, source: Layout, target: Layout) -> Bool {
  source.definitions.get(slot) is some(wanted)
    and offers_match(target, Slot { kind: slot.kind, number }, wanted)
    and every other, _ in target.definitions {
      if offers_match(target, other, wanted) { number <= other.number }
    }
}

// A signal that's used has two matches in the target, or matches another that's used.
spec fn has_ambiguous(used: [Slot], source: Layout, target: Layout) -> Bool {
  any slot in used {
    slot.kind is :input | :output
      and source.definitions.get(slot) is some(wanted)
      and (has_two_matches(target, wanted)
        or any other in used { other != slot and holds_match(source, other, wanted) })
  }
}

spec fn has_two_matches(cell: Layout, wanted: Definition) -> Bool {
  any one, first in cell.definitions {
    matches(first, wanted)
      and any other, second in cell.definitions { other != one and matches(second, wanted) }
  }
}

spec fn is_free(cell: Layout, slot: Slot) -> Bool {
  slot.number <= cell.capacity.of(slot.kind) and not cell.definitions.has(slot)
}

spec fn count_free(cell: Layout, kind: Kind) -> Int {
  range_list(1, cell.capacity.of(kind) + 1).count(n => {
    Number.of(n) is some(number) and not cell.definitions.has(Slot { kind, number })
  })
}

spec fn has_unused_choice(used: [Slot], guide: Guide) -> Bool {
  any number, _ in guide.choices { not used.has(Slot { kind: :position, number }) }
}

spec fn has_undefined_choice(target: Layout, guide: Guide) -> Bool {
  any _, choice in guide.choices {
    choice is :reuse(number) and not target.definitions.has(Slot { kind: :position, number })
  }
}

spec fn choice_of(slot: Slot, guide: Guide) -> Choice? {
  if slot.kind == :position { guide.choices.get(slot.number) } else { none }
}

spec fn link_of(slot: Slot, guide: Guide) -> Number? {
  if slot.kind == :position { guide.links.get(slot.number) } else { none }
}

spec fn reason_for(slot: Slot, guide: Guide) -> ReusedBy {
  if choice_of(slot, guide) is not none { return :choice }
  if link_of(slot, guide) is not none { :link } else { :match }
}

// Whether the guide sends this slot of the source's to that number in the target.
spec fn is_guided_to(slot: Slot, number: Number, guide: Guide) -> Bool {
  choice = choice_of(slot, guide) else return link_of(slot, guide) == number
  choice == :reuse(number)
}

// Whether the slot should reuse the one that the target has at that number.
spec fn goes_to(slot: Slot, number: Number, source: Layout, target: Layout, guide: Guide) -> Bool {
  opaque
  if reason_for(slot, guide) == :match {
    is_lowest_match(slot, number, source, target)
  } else {
    is_guided_to(slot, number, guide)
  }
}

spec fn needs_slot(slot: Slot, source: Layout, target: Layout, guide: Guide) -> Bool {
  if choice_of(slot, guide) is some(choice) { return choice == :separate }
  link_of(slot, guide) is none
    and source.definitions.get(slot) is some(wanted)
    and not has_match(target, wanted)
}

// Whether the target's slot was assigned to a position that's to be kept separate.
spec fn is_added_separately(to: Slot, assigned: Map<Slot, Number>, guide: Guide) -> Bool {
  any from, number in assigned {
    to == Slot { kind: from.kind, number } and choice_of(from, guide) == Choice.separate
  }
}

spec fn count_needed(
  used: [Slot],
  source: Layout,
  target: Layout,
  guide: Guide,
  kind: Kind,
) -> Int {
  used.count(slot => slot.kind == kind and needs_slot(slot, source, target, guide))
}

// Two positions that are used, and that don't match, go to the same one in the target.
spec fn has_merged(used: [Slot], source: Layout, target: Layout, guide: Guide) -> Bool {
  opaque
  any a in used {
    any b in used {
      are_different_positions(a, b, source) and any number: Number {
        goes_to(a, number, source, target, guide) and goes_to(b, number, source, target, guide)
      }
    }
  }
}

spec fn are_unmerged(reused: Map<Slot, Reuse>, source: Layout) -> Bool {
  every a, one in reused {
    every b, other in reused {
      one.number != other.number or not are_different_positions(a, b, source)
    }
  }
}

spec fn are_different_positions(a: Slot, b: Slot, cell: Layout) -> Bool {
  opaque
  a != b
    and a.kind == :position
    and b.kind == :position
    and cell.definitions.get(a) is some(one)
    and cell.definitions.get(b) is some(other)
    and not matches(one, other)
}

spec fn are_free_and_distinct(assigned: Map<Slot, Number>, target: Layout) -> Bool {
  every slot, number in assigned {
    is_free(target, Slot { kind: slot.kind, number }) and every other, its_number in assigned {
      other == slot or other.kind != slot.kind or its_number != number
    }
  }
}

// Each free slot below an assigned one is assigned too.
spec fn skips_no_free_slot(assigned: Map<Slot, Number>, target: Layout) -> Bool {
  every slot, number in assigned {
    every lower: Number {
      if lower < number and is_free(target, Slot { kind: slot.kind, number: lower }) {
        any other, its_number in assigned { other.kind == slot.kind and its_number == lower }
      }
    }
  }
}

spec fn keeps_order(assigned: Map<Slot, Number>, slots: [Slot]) -> Bool {
  every i in 0..slots.size {
    every j in 0..i {
      if slots[j].kind == slots[i].kind and assigned.get(slots[i]) is some(later) {
        assigned.get(slots[j]) is some(earlier) and earlier < later
      }
    }
  }
}

spec fn does_the_same(
  original: Step,
  source: Layout,
  copied: Step,
  target: Layout,
  added: Map<Slot, Definition>,
  guide: Guide,
) -> Bool {
  if not differ_only_in_number(original, copied) { return false }
  from = original.slot() else return true
  to = copied.slot() else return false
  wanted = source.definitions.get(from) else return false
  holds_match(target, to, wanted)
    or added.get(to) == wanted
    or (is_guided_to(from, to.number, guide) and target.definitions.has(to))
}

spec fn is_remapped(original: Step, copied: Step, plan: Plan) -> Bool {
  from = original.slot() else return true
  to = copied.slot() else return false
  plan.reused.get(from)?.number == to.number or plan.assigned.get(from) == to.number
}

spec fn differ_only_in_number(a: Step, b: Step) -> Bool {
  match (a, b) {
    (:move(x), :move(y)) => x.motion == y.motion and x.speed_percent == y.speed_percent
    (:select_tool(_), :select_tool(_)) => true
    (:set_output(x), :set_output(y)) => x.is_on == y.is_on
    (:wait_for_input(x), :wait_for_input(y)) => x.is_on == y.is_on
    (:pause(x), :pause(y)) => x == y
    else => false
  }
}

// Looking for a merge in `reused` is the same as looking where the rules send each position.
proof fn merges_agree(
  used: [Slot],
  reused: Map<Slot, Reuse>,
  source: Layout,
  target: Layout,
  guide: Guide,
) {
  require every slot in used { reused.has(slot) != needs_slot(slot, source, target, guide) }
  require every slot, reuse in reused {
    used.has(slot) and goes_to(slot, reuse.number, source, target, guide)
  }

  claim are_unmerged(reused, source) == not has_merged(used, source, target, guide)

  prove every slot in used {
    every number: Number {
      goes_to(slot, number, source, target, guide) == (reused.get(slot)?.number == number)
    }
  }
}
