// Searches a table of yields for the most valuable stack of slabs.
part proofs/stacks

import ./edging { Kerf }
import ./slabs { Slab, are_spaced, worth }
import ./yields { Column, Yield, Yields }

// Where a slab is in the table of yields.
pub data Slot { row: Int, column: Int }

pub fn Slot.yield_in(self, yields: Yields) -> Yield { yields.columns[@column].rows[@row] }

pub spec fn value_in(column: Column, row: Int) -> Int {
  if 0 <= row < column.rows.size { column.rows[row].value } else { 0 }
}

pub spec fn Slot.worth(self, yields: Yields) -> Int {
  if 0 <= @column < yields.columns.size { value_in(yields.columns[@column], @row) } else { 0 }
}

pub spec fn slots_worth(slots: [Slot], yields: Yields) -> Int {
  slots.sum(slot => slot.worth(yields))
}

// Whether each slot yields something, and is at least a blade below the ones before it.
pub spec fn are_stacked(slots: [Slot], yields: Yields, kerf: Int) -> Bool {
  every i in 0..slots.size {
    slots[i].worth(yields) > 0 and every j in 0..i {
      slots[i].row + yields.columns[slots[i].column].thickness + kerf <= slots[j].row
    }
  }
}

// Whether the slabs are a blade apart, and none is worth more than the table says that it could be.
pub spec fn suits_yields(slabs: [Slab], yields: Yields, kerf: Int) -> Bool {
  are_spaced(slabs, kerf) and every slab in slabs { is_in_table(slab, yields) }
}

pub spec fn is_in_table(slab: Slab, yields: Yields) -> Bool {
  yields.bottom <= slab.bottom
    and slab.bottom + slab.thickness < yields.bottom + yields.size
    and (slab.boards.size == 0
      or any column in yields.columns { suits_column(slab, column, yields) })
}

pub spec fn suits_column(slab: Slab, column: Column, yields: Yields) -> Bool {
  column.thickness == slab.thickness
    and edging.worth(slab.boards) <= value_in(column, slab.bottom - yields.bottom)
}

// Slabs for another to go on. `top` is the row where the highest of them ends. `cuts` counts the
// cut under that next slab, which it shares with the highest one if they're just a blade apart.
data Stack { value: Int, cuts: Int, top: Int? }

const no_slabs = Stack { value: 0, cuts: 1, top: none }

fn Stack.beats(self, other: Stack) -> Bool {
  @value > other.value or (@value == other.value and @cuts < other.cuts)
}

// Works up the rows, finding the best stack that ends at or below each. Then it reads the best of
// all back from the top down.
pub fn most_valuable(yields: Yields, kerf: Kerf) -> List<Slot> {
  claim are_stacked(result, yields, kerf)
  claim every rival: List<Slab> {
    if suits_yields(rival, yields, kerf) { worth(rival) <= slots_worth(result, yields) }
  }

  var stacks = List<Stack>(), top_columns = List<Int>(), best = no_slabs
  stacks.reserve(yields.size)
  top_columns.reserve(yields.size)
  for top in 0..yields.size {
    invariant stacks.size == top and (best.top else 0) <= top
    invariant every row, stack in stacks { (stack.top else 0) <= row }
    invariant top_columns.size == top and best.value == value_at(stacks, top - 1)
    invariant never_fall(stacks)

    // No slab could improve on the stack of a lower row.
    invariant every row in 0..top {
      every column in yields.columns { is_unbeaten(stacks[row].value, row, column, stacks, kerf) }
    }

    // Each stack's value is that of real slabs.
    invariant is_built(best, stacks, top_columns, yields, kerf)
    invariant every stack in stacks { is_built(stack, stacks, top_columns, yields, kerf) }

    var here = no_slabs, top_column = 0
    for index, column in yields.columns {
      invariant every done in yields.columns[..index] {
        is_unbeaten(max(here.value, best.value), top, done, stacks, kerf)
      }

      invariant if here.top is some(end) {
        end == top
          and 0 <= top_column < yields.columns.size
          and tops_with(here.value, top, yields.columns[top_column], stacks, kerf)
      } else {
        here == no_slabs
      }

      row = top - column.thickness
      if row < 0 { continue }
      value = column.rows[row].value
      if value == 0 or value + value_below(stacks, row, kerf) < best.value { continue }
      below = stack_below(stacks, row, kerf)
      stack = Stack { value: below.value + value, cuts: below.cuts + 1, top }
      if stack.beats(here) { (here, top_column) = (stack, index) }
    }

    stacks.push(if here.beats(best) { here } else { best })
    top_columns.push(top_column)
    with_gap = Stack { ..here, cuts: here.cuts + 1 }
    if with_gap.beats(best) { best = with_gap }
  }

  prove every rival: List<Slab> {
    if suits_yields(rival, yields, kerf) { worth(rival) <= best.value }
  } by {
    nothing_beats(stacks, rival, stacks.size - 1, yields, kerf)
  }

  var slots = List<Slot>(), rest = best
  while rest.top is some(top) {
    // What's left of the stack ends at least a blade below every slab that's been placed.
    invariant if rest.top is some(next) {
      every slot in slots { next + kerf <= slot.row }
    }

    invariant is_built(rest, stacks, top_columns, yields, kerf)
    invariant slots_worth(slots, yields) + rest.value == best.value

    row = top - yields.columns[top_columns[top]].thickness
    slots.push(Slot { row, column: top_columns[top] })
    rest = stack_below(stacks, row, kerf)
  }

  slots
}

fn value_below(stacks: [Stack], row: Int, kerf: Kerf) -> Int {
  if row >= kerf { stacks[row - kerf].value } else { 0 }
}

fn stack_below(stacks: [Stack], row: Int, kerf: Kerf) -> Stack {
  if row >= kerf { stacks[row - kerf] } else { no_slabs }
}
