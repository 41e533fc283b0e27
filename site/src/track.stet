// A strand together with its shape in the water.
import ./motion/rope { Rope, clearance }
import ./rules/strand { Strand }
import ./tally { Tally }

// A strand with fewer words can't bend far enough.
pub const shortest_loop = 12

// The rope has a knot for each of the strand's words.
pub data Track { name: Text, strand: Strand, rope: Rope, tally: Tally = Tally() }

// Returns the piece that starts at this word.
pub fn Track.cut(edit self, at: Size, name: Str) -> Track {
  Track { name, strand: @strand.cut(at), rope: @rope.cut(at) }
}

pub fn Track.join(edit self, other: Track) {
  @strand.join(other.strand)
  @rope.join(other.rope)
}

pub fn Track.close(edit self) {
  @strand.close_loop()
  @rope.close()
}

// Opens a loop just before this word. A cut that's within two words of the join undoes the join.
pub fn Track.open_at(edit self, at: Size) {
  @strand.open_loop()
  @rope.open()
  if not @strand.can_cut(at) { return }

  var turned = @strand.cut(at)
  turned.join(@strand)
  @strand = turned

  // If the ends haven't met yet, tying them would snap them together through whatever lies between,
  // and crush its readers. So the rope stays as it lies, and the words move along it.
  if @rope.gap() > clearance { return }
  var retied = @rope.cut(at)
  retied.join(@rope)
  @rope = retied
}
