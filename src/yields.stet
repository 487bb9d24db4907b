// The most that a slab could yield at each height of the turned log, from any of several runs. A
// slab's run doesn't affect its neighbors, so this is all that's needed to choose the slabs.
import ./edging { Edger }
import ./prices { Dimension }
import ./profiles { Profile }

// `source` says which run gives the value, or is -1 if none gives any.
pub data Yield { value: Int, source: Int }

// The yield of a slab of one thickness, for each row that its bottom could be at.
pub data Column { thickness: Dimension, rows: List<Yield> }

// There's a row for each of `size` tenths of a millimeter, from the height `bottom` up.
pub type Yields {
  pub readonly bottom: Int,
  pub readonly size: Size,
  pub readonly columns: List<Column>,
}
  claim every column in @columns { column.rows.size == @size }

pub fn Yields.new(thicknesses: [Dimension], bottom: Int, size: Size) -> Yields {
  Yields {
    bottom,
    size,
    columns: thicknesses.map(thickness => Column {
      thickness,
      rows: List.filled(size, Yield { value: 0, source: -1 }),
    }),
  }
}

// Whether the table has a row for each of the profile's.
pub fn Yields.spans(self, profile: Profile) -> Bool {
  profile.rows.is_empty()
    or (@bottom <= profile.bottom and profile.bottom + profile.rows.size <= @bottom + @size)
}

// Tries a run's wood, with an edger for each column. A tie goes to the run that was tried first.
pub fn Yields.try_run(edit self, source: Int, profile: Profile, edgers: [Edger]) {
  require @spans(profile), edgers.size == @columns.size

  for i, edger in edgers {
    improve(edit @columns[i].rows, profile.bottom - @bottom, source, profile, edger)
  }
}

// The profile's first row is at `offset` in the rows.
fn improve(edit rows: [Yield], offset: Int, source: Int, profile: Profile, edger: Edger) {
  for row in 0..profile.rows.size - edger.thickness {
    value = edger.value(profile.room(row, edger.thickness).width())
    if value > rows[offset + row].value { rows[offset + row] = Yield { value, source } }
  }
}
