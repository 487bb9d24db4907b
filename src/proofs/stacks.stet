// Why no other stack is worth more. Each stack is worth at least as much as any yield that ends at
// its row, together with the stack below that, and some such yield does give it its value.
part of stacks

spec fn value_at(stacks: [Stack], row: Int) -> Int {
  if 0 <= row < stacks.size { stacks[row].value } else { 0 }
}

spec fn never_fall(stacks: [Stack]) -> Bool {
  every row in 0..stacks.size {
    stacks[row].value >= 0 and every lower in 0..row { stacks[lower].value <= stacks[row].value }
  }
}

// The value of the column's slab that ends at the row `top`, together with the stack below it.
spec fn topped_value(top: Int, column: Column, stacks: [Stack], kerf: Int) -> Int {
  row = top - column.thickness
  value_in(column, row) + value_at(stacks, row - kerf)
}

spec fn is_unbeaten(value: Int, top: Int, column: Column, stacks: [Stack], kerf: Int) -> Bool {
  top < column.thickness or topped_value(top, column, stacks, kerf) <= value
}

spec fn tops_with(value: Int, top: Int, column: Column, stacks: [Stack], kerf: Int) -> Bool {
  value_in(column, top - column.thickness) > 0 and value == topped_value(top, column, stacks, kerf)
}

// Whether the stack's value is that of the slabs that will be read back from it.
spec fn is_built(
  stack: Stack,
  stacks: [Stack],
  top_columns: [Int],
  yields: Yields,
  kerf: Int,
) -> Bool {
  top = stack.top else return stack.value == 0
  0 <= top < top_columns.size
    and 0 <= top_columns[top] < yields.columns.size
    and tops_with(stack.value, top, yields.columns[top_columns[top]], stacks, kerf)
}

// No slabs that end at or below the row `top` are worth more than its stack.
proof fn nothing_beats(stacks: [Stack], slabs: [Slab], top: Int, yields: Yields, kerf: Kerf) {
  require top < stacks.size, stacks.size == yields.size, never_fall(stacks)
  require every row in 0..stacks.size {
    every column in yields.columns { is_unbeaten(stacks[row].value, row, column, stacks, kerf) }
  }

  require suits_yields(slabs, yields, kerf)
  require every slab in slabs { slab.bottom + slab.thickness - yields.bottom <= top }
  claim worth(slabs) <= value_at(stacks, top)
  decreases slabs.size

  slab = slabs.first() else return
  row = slab.bottom - yields.bottom
  nothing_beats(stacks, slabs[1..], row - kerf, yields, kerf)
  if yields.columns.first_where(column => suits_column(slab, column, yields)) is some(column) {
    prove is_unbeaten(
      stacks[row + slab.thickness].value,
      row + slab.thickness,
      column,
      stacks,
      kerf,
    )
  }
}
