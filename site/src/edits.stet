// What a student can do to the strands. Each edit changes a strand and its rope together.
import ./rules/code { Word }
import ./rules/strand { Strand, have_same_places }
import ./track { Track, longest_strand, most_strands, shortest_loop }
import ./world { Grip, Spot, World }

// A held end can be joined to a start that's this near to the pointer, and this near to the end.
const joining_reach: F32 = 3
const widest_span: F32 = 6

pub table Refusal | reason: Str {
  near_an_end     | "That's too near the end. Each piece needs three words, to hold a reader."
  crowded         | "The cell only has room for eight strands. Join two of them first."
  short_loop      | "A strand needs twelve words to bend into a loop."
  too_long        | "The cell only has room for a strand of {longest_strand} words."
}

// ## Swapping

pub fn swap_word(edit world: World, spot: Spot, word: Word) {
  spec before = old world.tracks[spot.track].strand.words
  claim only_synonyms_changed(old world, world, spot.track)
  claim if old world.fits_the_cell() { world.fits_the_cell() }
  claim world.swarm.fleet == old world.swarm.fleet
  claim every at, now in world.tracks[spot.track].strand.words {
    now == (if at == spot.word and word.bead == before[at].bead { word } else { before[at] })
  }

  world.tracks[spot.track].strand.swap_word(spot.word, word)
}

// Swaps the word at this spot wherever it comes in its strand. Its synonyms are left alone.
pub fn swap_throughout(edit world: World, spot: Spot, word: Word) {
  spec before = old world.tracks[spot.track].strand.words
  spec picked = before[spot.word]
  claim only_synonyms_changed(old world, world, spot.track)
  claim if old world.fits_the_cell() { world.fits_the_cell() }
  claim world.swarm.fleet == old world.swarm.fleet
  claim every at, now in world.tracks[spot.track].strand.words {
    now == (if before[at] == picked and word.bead == picked.bead { word } else { before[at] })
  }

  replaced = world.word_at(spot)
  edit edited = world.tracks[spot.track].strand
  for at in 0..edited.words.size {
    invariant every k, now in edited.words {
      now
        == (if k < at and before[k] == picked and word.bead == picked.bead {
          word
        } else {
          before[k]
        })
    }

    if edited.words[at] == replaced { edited.swap_word(at, word) }
  }
}

// One strand may be spelled another way, but every strand makes the chain that it made before, and
// no reader is disturbed.
spec fn only_synonyms_changed(before: World, after: World, edited: Int) -> Bool {
  after.tracks.size == before.tracks.size and every index in 0..before.tracks.size {
    (was, now) = (before.tracks[index].strand, after.tracks[index].strand)
    (index == edited or now.words == was.words)
      and now.words.map(word => word.bead) == was.words.map(word => word.bead)
      and now.readers == was.readers
      and now.is_loop == was.is_loop
  }
}

// ## Mutating

// Puts a word of any color at this spot. A carrier that was coming for the old word is set free at
// the next step, as it is after a swap.
pub fn mutate(edit world: World, spot: Spot, word: Word) {
  spec before = old world.tracks[spot.track]
  claim if old world.fits_the_cell() { world.fits_the_cell() }

  // Just the word that was picked changes, and the strand's readers keep their places.
  claim every at, now in world.tracks[spot.track].strand.words {
    now == (if at == spot.word { word } else { before.strand.words[at] })
  }

  claim {
    after = world.tracks[spot.track]
    identical(after, Track { ..before, strand: after.strand })
      and after.strand.words.size == before.strand.words.size
      and after.strand.is_loop == before.strand.is_loop
      and have_same_places(before.strand.readers, after.strand.readers)
  }

  // No other strand is disturbed, and nor is any carrier or finished curl.
  claim world.tracks.size == old world.tracks.size and every index, other in old world.tracks {
    index == spot.track or identical(world.tracks[index], other)
  }

  claim identical(world, World { ..old world, tracks: world.tracks, ribosomes: world.ribosomes })

  world.tracks[spot.track].strand.mutate(spot.word, word)
  for reader in world.tracks[spot.track].strand.readers {
    if reader.at > spot.word {
      world.ribosomes[reader.id].tail.links[spot.word].bead = word.bead
    }
  }
}

// ## Cutting and joining

// Cuts just before a word. A loop stays in one piece, which now starts there.
pub fn cut(edit world: World, spot: Spot) {
  require spot.track < world.tracks.size
  spec before = old world.tracks
  spec whole = before[spot.track].strand
  spec is_inside = 3 <= spot.word <= whole.words.size - 3
  claim succeeds == (whole.is_loop or (is_inside and before.size < 8))
  claim if fails { identical(world, old world) }
  claim if old world.fits_the_cell() { world.fits_the_cell() }
  claim world.swarm.fleet == old world.swarm.fleet
  claim every index, other in before {
    index == spot.track or world.tracks[index].strand == other.strand
  }

  // A strand becomes two pieces, and every reader stays on its word.
  claim if succeeds and not whole.is_loop {
    (front, back) = (world.tracks[spot.track].strand, world.tracks[before.size].strand)
    world.tracks.size == before.size + 1
      and front.words == whole.words[..spot.word]
      and back.words == whole.words[spot.word..]
      and not (front.is_loop or back.is_loop)
      and carry_on(whole, spot.word, back)
      and front.readers == whole.readers[back.readers.size..]
  }

  // A cut that's within two words of a loop's join just undoes the join.
  claim if whole.is_loop {
    (start, opened) = (if is_inside { spot.word } else { 0 }, world.tracks[spot.track].strand)
    world.tracks.size == before.size
      and opened.words == whole.words[start..] + whole.words[..start]
      and not opened.is_loop
      and carry_on(whole, start, opened)
  }

  if world.tracks[spot.track].strand.is_loop {
    world.tracks[spot.track].open_at(spot.word)
  } else {
    if not world.tracks[spot.track].strand.can_cut(spot.word) { fail Refusal.near_an_end }
    if world.tracks.size >= most_strands { fail Refusal.crowded }
    name = unused_name(world.tracks) else panic("there's a name for each strand")
    piece = world.tracks[spot.track].cut(spot.word, name)
    world.tracks.push(piece)
  }

  world.settle()
}

// Whether the piece that starts at this word has all the readers that were on it or beyond it, and
// no others, each on the same word as before.
spec fn carry_on(whole: Strand, start: Int, piece: Strand) -> Bool {
  piece.readers.size <= whole.readers.size and every place, reader in whole.readers {
    if place < piece.readers.size {
      piece.readers[place].id == reader.id and piece.readers[place].at + start == reader.at
    } else {
      reader.at < start
    }
  }
}

fn unused_name(tracks: [Track]) -> Text? {
  names = List.filled_by(most_strands, k => track.name_for(k))
  names.first_where(name => tracks.all(other => other.name != name))
}

// Joins the end of one strand to the start of another. If they're the same, it becomes a loop.
pub fn join(edit world: World, front: Size, back: Size) {
  require front < world.tracks.size and back < world.tracks.size
  require front == back
    or not (world.tracks[front].strand.is_loop or world.tracks[back].strand.is_loop)
  spec before = old world.tracks
  spec first = before[front].strand
  spec second = before[back].strand
  claim succeeds
    == (if front == back {
      first.words.size >= 12
    } else {
      first.words.size + second.words.size <= 48
    })

  claim if fails { identical(world, old world) }
  claim if old world.fits_the_cell() { world.fits_the_cell() }
  claim world.swarm.fleet == old world.swarm.fleet

  // A new loop keeps its words, and its readers but for perhaps the last.
  claim if succeeds and front == back {
    world.tracks.size == before.size and every index, other in before {
      now = world.tracks[index].strand
      if index == front {
        now.is_loop
          and now.words == first.words
          and now.readers.size >= first.readers.size - 1
          and now.readers == first.readers[..now.readers.size]
      } else {
        now == other.strand
      }
    }
  }

  // The second strand's words go on the end of the first, and its readers let go.
  claim if succeeds and front != back {
    world.tracks.size == before.size - 1 and every index, kept in world.tracks {
      source = if index < back { index } else { index + 1 }
      if source == front {
        not kept.strand.is_loop
          and kept.strand.words == first.words + second.words
          and kept.strand.readers == first.readers
      } else {
        kept.strand == before[source].strand
      }
    }
  }

  length = world.tracks[front].strand.words.size
  if front == back {
    if length < shortest_loop { fail Refusal.short_loop }
    world.tracks[front].close()
  } else {
    if length + world.tracks[back].strand.words.size > longest_strand { fail Refusal.too_long }
    added = world.tracks.remove(back)
    world.tracks[if back < front { front - 1 } else { front }].join(added)
  }

  world.settle()
}

// The track whose start a held strand would be joined to, if it were dropped now. It has to be held
// by its end, and that end has to have been brought close, with nothing in the way.
pub fn partner(world: World, held: Grip) -> Size? {
  // A loop has no ends, so it's never offered a join, or offered for one.
  claim if result is some(back) {
    back < world.tracks.size
      and not world.tracks[back].strand.is_loop
      and not world.tracks[held.spot.track].strand.is_loop
  }

  // A strand is only offered its own start if it's long enough to be a loop.
  claim if result == some(held.spot.track) { world.tracks[held.spot.track].strand.words.size >= 12 }

  back = try world.start_near(held, joining_reach)
  if can_tie(world, held.spot.track, back) { back } else { none }
}

// Tied ends snap together, and would crush the readers of anything that lay between them.
fn can_tie(world: World, front: Size, back: Size) -> Bool {
  span = world.span(front, back)
  (end, start) = (world.tracks[front].rope.end(), world.tracks[back].rope.knots[0])
  for index, other in world.tracks {
    for word, knot in other.rope.knots {
      is_tip =
        (index == front and word >= other.rope.knots.size - 2) or (index == back and word < 2)
      detour = (knot - end).length() + (start - knot).length() - span
      if detour < 0.5 and not is_tip { return false }
    }
  }

  span < widest_span
}
