// A chain that's still growing, and streams out behind its reader.
import shading { Vec2, direction, sin }
import ../rules/code { Bead }
import ./cell { Cell }

pub const bead_spacing: F32 = 0.35

pub data Link { bead: Bead, at: Vec2 }

// The oldest bead is first, at the free end.
pub data Tail { links: List<Link> = [] }

// Gives the tail the beads of this chain. New ones appear at `root`. If the chain has been cut
// short, this returns the links that fell off the free end.
pub fn Tail.match_chain(edit self, chain: [Bead], root: Vec2) -> List<Link> {
  for k in @links.size..chain.size { @links.push(Link { bead: chain[k], at: root }) }
  lost: List<Link> = @links[..@links.size - chain.size]
  @links.remove_range(0, lost.size)
  lost
}

// Each bead trails the next newer one. The tail rises from the reader, and then leans back.
pub fn Tail.stream(edit self, root: Vec2, up: Vec2, home: Cell, time: F32) {
  var anchor = root
  for k in reverse 0..@links.size {
    freedom = min(F32(@links.size - k) / 9, 1)
    lean = up.rotate(direction((sin(F32(k) * 0.55 + time * 0.9) * 0.65 - 0.85) * freedom))
    pulled = (@links[k].at - anchor + lean * 0.05).normalize() else lean
    anchor = home.confine(anchor + pulled * bead_spacing, 0.7)
    @links[k].at = anchor
  }
}
