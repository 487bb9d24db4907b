// Where the blade goes to saw a piece's slabs.
import ./edging { Kerf }
import ./slabs { Slab, are_spaced }

// The height of the blade's lower face for each cut, from the top down.
pub fn heights(slabs: [Slab], kerf: Kerf) -> List<Int> {
  // Both faces of every slab are sawn, and no cut takes anything from a slab.
  claim every slab in slabs { result.has(slab.top()) and result.has(slab.bottom - kerf) }
  claim if are_spaced(slabs, kerf) {
    every height in result {
      every slab in slabs { height >= slab.top() or height + kerf <= slab.bottom }
    }
  }

  var heights = List<Int>()
  for slab in slabs {
    if heights.last() != slab.top() { heights.push(slab.top()) }
    heights.push(slab.bottom - kerf)
  }

  heights
}
