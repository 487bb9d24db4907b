// Searches a table of yields for the most valuable stack of slabs.
part proofs/stacks

import ./edging { Kerf }
import ./slabs { Slab, are_spaced, worth }
import ./yields { Column, Yield, Yields }

// Where a slab is in the table of yields.
pub data Slot { row: Int, column: Int }

pub fn Slot.yield_in(self, yields: Yields) -> Yield { yields.columns[@column].rows[@row] }

pub spec fn value_in(column: Column, row: Int) -> Int {
  if 0 <= row < column.rows.size { column.rows[row].value } else { 0 }
}

pub spec fn Slot.worth(self, yields: Yields) -> Int {
  if 0 <= @column < yields.columns.size { value_in(yields.columns[@column], @row) } else { 0 }
}

pub spec fn slots_worth(slots: [Slot], yields: Yields) -> Int {
  slots.sum(slot => slot.worth(yields))
}

// Whether each slot yields something, and is at least a blade below the ones before it.
pub spec fn are_stacked(slots: [Slot], yields: Yields, kerf: Int) -> Bool {
  every i in 0..slots.size {
    slots[i].worth(yields) > 0 and every j in 0..i {
      slots[i].row + yields.columns[slots[i].column].thickness + kerf <= slots[j].row
    }
  }
}

// Whether the slabs are a blade apart, and none is worth more than the table says that it could be.
pub spec fn suits_yields(slabs: [Slab], yields: Yields, kerf: Int) -> Bool {
  are_spaced(slabs, kerf) and every slab in slabs { is_in_table(slab, yields) }
}

pub spec fn is_in_table(slab: Slab, yields: Yields) -> Bool {
  yields.bottom <= slab.bottom
    and slab.bottom + slab.thickness < yields.bottom + yields.size
    and (slab.boards.size == 0
      or any column in yields.columns { suits_column(slab, column, yields) })
}

pub spec fn suits_column(slab: Slab, column: Column, yields: Yields) -> Bool {
  column.thickness == slab.thickness
    and edging.worth(slab.boards) <= value_in(column, slab.bottom - yields.bottom)
}

// Slabs for another to go on. `top` is the highest of them. `cuts` counts the cut under that next
// slab, which it shares with the highest one if they're just a blade apart.
data Stack { value: Int, cuts: Int, top: Slot? }

const no_slabs = Stack { value: 0, cuts: 1, top: none }

fn Stack.beats(self, other: Stack) -> Bool {
  @value > other.value or (@value == other.value and @cuts < other.cuts)
}

// The slabs that are worth most, from the top down. A tie goes to those that take the fewest cuts.
pub fn most_valuable(yields: Yields, kerf: Kerf) -> List<Slot> {
  claim are_stacked(result, yields, kerf)
  claim every rival: List<Slab> {
    if suits_yields(rival, yields, kerf) { worth(rival) <= slots_worth(result, yields) }
  }

  (best, stacks) = stack_up(yields, kerf)
  prove every rival: List<Slab> {
    if suits_yields(rival, yields, kerf) { worth(rival) <= best.value }
  } by {
    nothing_beats(stacks, rival, stacks.size - 1, yields, kerf)
  }

  read_back(best, stacks, yields, kerf)
}

// Works up the rows. It returns the best stack of all, and for each row the best that ends at or
// below it, to go under a slab that begins a blade above that row.
fn stack_up(yields: Yields, kerf: Kerf) -> (Stack, List<Stack>) {
  claim result.1.size == yields.size and result.0.value == value_at(result.1, yields.size - 1)
  claim are_best(result.1, yields, kerf) and are_built(result.1, yields, kerf)
  claim is_built(result.0, yields.size, result.1, yields, kerf)

  var stacks = List<Stack>(), best = no_slabs
  stacks.reserve(yields.size)
  for end in 0..yields.size {
    // No slab could improve on a lower row's stack, and each stack's value is that of real slabs.
    invariant are_best(stacks, yields, kerf) and are_built(stacks, yields, kerf)
    invariant is_built(best, end, stacks, yields, kerf)

    here = best_ending_at(end, best.value, stacks, yields, kerf)
    stacks.push(if here.beats(best) { here } else { best })

    // `best` is for the rows above this one. A slab there is more than a blade above this stack, so
    // it can't share the stack's top cut, and needs one of its own.
    with_gap = Stack { ..here, cuts: here.cuts + 1 }
    if with_gap.beats(best) { best = with_gap }
  }

  (best, stacks)
}

// The best stack whose top slab ends exactly at the row, or no slabs if none is worth `at_least`.
// `stacks` has the best for each lower row.
fn best_ending_at(end: Int, at_least: Int, stacks: [Stack], yields: Yields, kerf: Kerf) -> Stack {
  proved require stacks.size == end and never_fall(stacks) and at_least == value_at(stacks, end - 1)
  claim result == no_slabs or (result.top is not none and result.value >= at_least)
  claim is_built(result, end, stacks, yields, kerf)
  claim every column in yields.columns {
    is_unbeaten(max(result.value, at_least), end, column, stacks, kerf)
  }

  var best = no_slabs
  for index, column in yields.columns {
    row = end - column.thickness
    if row < 0 { continue }
    value = column.rows[row].value
    if value == 0 { continue }
    below = stack_below(stacks, row, kerf)
    if below.value + value < at_least { continue }
    stack = Stack {
      value: below.value + value,
      cuts: below.cuts + 1,
      top: Slot { row, column: index },
    }

    if stack.beats(best) { best = stack }
  }

  best
}

// Lists the stack's slabs, from the top down.
fn read_back(stack: Stack, stacks: [Stack], yields: Yields, kerf: Kerf) -> List<Slot> {
  proved require are_built(stacks, yields, kerf)
    and is_built(stack, stacks.size, stacks, yields, kerf)
  claim are_stacked(result, yields, kerf) and slots_worth(result, yields) == stack.value

  var slots = List<Slot>(), rest = stack
  while rest.top is some(top) {
    // What's left of the stack ends at least a blade below every slab that's been listed.
    invariant every slot in slots { is_built(rest, slot.row - kerf, stacks, yields, kerf) }
    invariant is_built(rest, stacks.size, stacks, yields, kerf)
    invariant slots_worth(slots, yields) + rest.value == stack.value

    slots.push(top)
    rest = stack_below(stacks, top.row, kerf)
  }

  slots
}

// The best stack to go under a slab that begins at the row.
fn stack_below(stacks: [Stack], row: Int, kerf: Kerf) -> Stack {
  if row >= kerf { stacks[row - kerf] } else { no_slabs }
}
