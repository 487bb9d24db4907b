// The most that a slab could yield at each height of the turned log, from any of several runs. A
// slab's run doesn't affect its neighbors, so this is all that's needed to choose the slabs.
import ./edging { Edger }
import ./prices { Dimension }
import ./profiles { Profile }

// `source` says which run gives the value, or is -1 if none gives any.
pub data Yield { value: Int where it >= 0, source: Int }

// The yield of a slab of one thickness, for each row that its bottom could be at.
pub data Column { thickness: Dimension, rows: List<Yield> }

// There's a row for each of `size` tenths of a millimeter, from the height `bottom` up.
pub type Yields {
  pub readonly bottom: Int,
  pub readonly size: Size,
  pub readonly columns: List<Column>,
}
  claim every column in @columns { column.rows.size == @size }

pub fn Yields.new(thicknesses: [Dimension], bottom: Int, size: Size) -> Yields {
  claim result.columns.size == thicknesses.size
  claim every i, column in result.columns {
    column.thickness == thicknesses[i] and every cell in column.rows { cell.value == 0 }
  }

  Yields {
    bottom,
    size,
    columns: thicknesses.map(thickness => Column {
      thickness,
      rows: List.filled(size, Yield { value: 0, source: -1 }),
    }),
  }
}

// Whether the table has a row for each of the profile's.
pub fn Yields.spans(self, profile: Profile) -> Bool {
  profile.rows.is_empty()
    or (@bottom <= profile.bottom and profile.bottom + profile.rows.size <= @bottom + @size)
}

// Tries a run's wood, with an edger for each column. A tie goes to the run that was tried first.
pub fn Yields.try_run(edit self, source: Int, profile: Profile, edgers: [Edger]) {
  require @spans(profile), edgers.size == @columns.size
  claim @bottom == old @bottom and @size == old @size and @columns.size == old @columns.size
  claim every i, column in @columns {
    column.thickness == (old @columns)[i].thickness
      and is_improved(
        column.rows,
        (old @columns)[i].rows,
        profile.bottom - @bottom,
        source,
        profile,
        edgers[i],
      )
  }

  for i, edger in edgers {
    improve(edit @columns[i].rows, profile.bottom - @bottom, source, profile, edger)
  }
}

// The room that a slab has at this row of the profile, or 0 if it reaches beyond the profile.
pub spec fn room_width(profile: Profile, row: Int, thickness: Dimension) -> Int {
  if row < 0 or row + thickness >= profile.rows.size { return 0 }
  (lower, upper) = (profile.rows[row], profile.rows[row + thickness])
  min(lower.right, upper.right) - max(lower.left, upper.left)
}

// Whether each row is the better of what it was, and what the edger gets from the profile there.
pub spec fn is_improved(
  rows: [Yield],
  earlier: [Yield],
  offset: Int,
  source: Int,
  profile: Profile,
  edger: Edger,
) -> Bool {
  rows.size == earlier.size and every at in 0..rows.size {
    is_better_of(
      rows[at],
      earlier[at],
      source,
      edger,
      room_width(profile, at - offset, edger.thickness),
    )
  }
}

pub spec fn is_better_of(
  cell: Yield,
  earlier: Yield,
  source: Int,
  edger: Edger,
  room: Int,
) -> Bool {
  edger.covers(room)
    and if edger.most(room) > earlier.value {
      cell.value == edger.most(room) and cell.source == source
    } else {
      cell == earlier
    }
}

// The profile's first row is at `offset` in the rows.
fn improve(edit rows: [Yield], offset: Int, source: Int, profile: Profile, edger: Edger) {
  claim is_improved(rows, old rows, offset, source, profile, edger)

  for row in 0..profile.rows.size - edger.thickness {
    value = edger.value(profile.room(row, edger.thickness).width())
    if value > rows[offset + row].value { rows[offset + row] = Yield { value, source } }
  }
}
