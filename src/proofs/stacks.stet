// Why no other stack is worth more. Each stack is worth at least as much as any yield that ends at
// its row, together with the stack below that, and some such yield does give it its value.
part of stacks

spec fn value_at(stacks: [Stack], row: Int) -> Int {
  if 0 <= row < stacks.size { stacks[row].value } else { 0 }
}

spec fn never_fall(stacks: [Stack]) -> Bool {
  every row in 0..stacks.size {
    stacks[row].value >= 0 and every lower in 0..row { stacks[lower].value <= stacks[row].value }
  }
}

// Whether the value is at least that of the column's slab that ends at the row, together with the
// stack below it.
spec fn is_unbeaten(value: Int, end: Int, column: Column, stacks: [Stack], kerf: Int) -> Bool {
  row = end - column.thickness
  row < 0 or value_in(column, row) + value_at(stacks, row - kerf) <= value
}

// Whether no slab could improve on any row's stack.
spec fn are_best(stacks: [Stack], yields: Yields, kerf: Int) -> Bool {
  never_fall(stacks) and every row in 0..stacks.size {
    every column in yields.columns { is_unbeaten(stacks[row].value, row, column, stacks, kerf) }
  }
}

// Whether the stack ends at or below the row, and its value is that of the slabs that will be read
// back from it.
spec fn is_built(stack: Stack, end: Int, stacks: [Stack], yields: Yields, kerf: Int) -> Bool {
  top = stack.top else return stack.value == 0
  top.worth(yields) > 0
    and top.row + yields.columns[top.column].thickness <= end
    and stack.value == top.worth(yields) + value_at(stacks, top.row - kerf)
}

spec fn are_built(stacks: [Stack], yields: Yields, kerf: Int) -> Bool {
  every row, stack in stacks { is_built(stack, row, stacks, yields, kerf) }
}

// No slabs that end at or below the row `top` are worth more than its stack.
proof fn nothing_beats(stacks: [Stack], slabs: [Slab], top: Int, yields: Yields, kerf: Kerf) {
  require top < stacks.size, stacks.size == yields.size, are_best(stacks, yields, kerf)
  require suits_yields(slabs, yields, kerf)
  require every slab in slabs { slab.bottom + slab.thickness - yields.bottom <= top }
  claim worth(slabs) <= value_at(stacks, top)
  decreases slabs.size

  slab = slabs.first() else return
  row = slab.bottom - yields.bottom
  nothing_beats(stacks, slabs[1..], row - kerf, yields, kerf)
  if yields.columns.first_where(column => suits_column(slab, column, yields)) is some(column) {
    prove is_unbeaten(
      stacks[row + slab.thickness].value,
      row + slab.thickness,
      column,
      stacks,
      kerf,
    )
  }
}
