// Why no other slabs are worth more. Each stack is worth at least as much as any slab that ends at
// its row, together with the stack below that slab, and some such slab does give it its value.
part of slabbing

spec fn Pick.fits(self, row: Int, profile: Profile, kerf: Int) -> Bool {
  row >= 0
    and row + @thickness < profile.rows.size
    and @chosen.sum(offer => offer.width + kerf) - kerf <= room_width(profile, row, @thickness)
}

spec fn room_width(profile: Profile, row: Int, thickness: Dimension) -> Int {
  if row < 0 or row + thickness >= profile.rows.size { return 0 }
  (lower, upper) = (profile.rows[row], profile.rows[row + thickness])
  min(lower.right, upper.right) - max(lower.left, upper.left)
}
