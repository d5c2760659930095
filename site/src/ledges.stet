// A cliff's ledges are numbered from the ground, which is 0, up to the summit. Those between the
// two are its shelves.
import ./footing { Ledge }

pub fn summit_number(ledges: [Ledge]) -> Int { ledges.size - 1 }

pub fn top_shelf_number(ledges: [Ledge]) -> Int { summit_number(ledges) - 1 }

pub fn summit_of(ledges: [Ledge]) -> Ledge { ledges[summit_number(ledges)] }

pub fn shelves_of(ledges: [Ledge]) -> [Ledge] { ledges[1..summit_number(ledges)] }

// The last ledge is above the ground, and above all the others.
pub fn has_summit(ledges: [Ledge]) -> Bool {
  claim result == is_topped(ledges)

  top = ledges.last() else return false
  top.y > 0 and ledges[..summit_number(ledges)].all(ledge => ledge.y < top.y)
}

pub spec fn is_topped(ledges: [Ledge]) -> Bool {
  top = ledges.size - 1
  top >= 0 and ledges[top].y > 0 and every index in 0..top { ledges[index].y < ledges[top].y }
}
