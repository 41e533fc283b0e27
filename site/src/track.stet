// A strand together with its shape in the water.
import ./motion/rope { Rope, clearance }
import ./rules/strand { Strand, footprint }
import ./tally { Tally }

// These limits come from the room that there is in the cell, and not from the rules. Some messages
// spell them out, as "eight" or "twelve": those of `edits.Refusal`, and one in
// page/lesson_form.stet.
pub const most_strands = 8
pub const longest_strand = 48

// A strand has to hold a reader, and a loop with fewer words can't bend far enough.
const shortest_strand = footprint
pub const shortest_loop = 12

pub fn fewest_words(is_loop: Bool) -> Int {
  if is_loop { shortest_loop } else { shortest_strand }
}

// The rope has a knot for each of the strand's words.
pub data Track { name: Text, strand: Strand, rope: Rope, tally: Tally = Tally() }

// Strands are called A, B and so on.
pub fn name_for(index: Size) -> Text { "{Char(u8('A') + u8(index))}" }

// Returns the piece that starts at this word.
pub fn Track.cut(edit self, at: Size, name: Str) -> Track {
  Track { name, strand: @strand.cut(at), rope: @rope.cut(at) }
}

pub fn Track.join(edit self, other: Track) {
  @strand.join(other.strand)
  @rope.join(other.rope)
}

pub fn Track.close(edit self) {
  @strand.close_loop()
  @rope.close()
}

// The word that a cut before this one really falls before. Within two words of a loop's join, it
// undoes the join.
pub fn Track.cut_point(self, aimed: Size) -> Size {
  is_inside = footprint <= aimed <= @strand.words.size - footprint
  if @strand.is_loop and not is_inside { 0 } else { aimed }
}

// Opens a loop, so that it starts at the cut.
pub fn Track.open_at(edit self, aimed: Size) {
  at = @cut_point(aimed)
  @strand.open_loop()
  @rope.open()
  if at == 0 { return }

  var turned = @strand.cut(at)
  turned.join(@strand)
  @strand = turned

  // If the ends haven't met yet, tying them would snap them together through whatever lies between,
  // and crush its readers. So the rope stays as it lies, and the words move along it.
  if @rope.gap() > clearance { return }
  var retied = @rope.cut(at)
  retied.join(@rope)
  @rope = retied
}
