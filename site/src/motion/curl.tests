fn laid_out(beads: [Bead], bend: F32) -> List<Link> {
  var links = List<Link>(), at = vec2(3, 1)
  for k, bead in beads {
    links.push(Link { bead, at })
    at += direction(2 + F32(k) * bend) * bead_spacing
  }

  links
}

fn curled(beads: [Bead], bend: F32) -> List<Link> {
  var curl = Curl(laid_out(beads, bend))
  for _ in 0..900 { curl.step(Cell {}) }
  curl.links()
}

test "a chain starts out just where its tail was" {
  links = laid_out(List.filled(12, Bead.serine), 0.4)
  for k, link in Curl(links).links() { expect (link.at - links[k].at).length() < 0.001 }
}

test "the same beads end in the same curl, and none of them covers another" (more: List<Bead>) {
  beads = [Bead.glycine, :serine, :leucine] + more[..min(more.size, 45)]
  (one, other) = (curled(beads, 0), curled(beads, -0.2))
  expect one.map(link => link.bead) == beads
  for later in 0..beads.size {
    for earlier in 0..later {
      distance = (one[later].at - one[earlier].at).length()
      expect distance > 0.28
      expect distance.is_near((other[later].at - other[earlier].at).length(), 0.01)
      expect distance < 6
    }
  }
}

test "oily beads wind into a tighter curl" {
  [oily, watery] = [Bead.leucine, :serine].map(bead => {
    links = curled(List.filled(30, bead), 0)
    middle = average(links.map(link => link.at))
    links.sum(link => (link.at - middle).length())
  }) else panic("two were curled")

  expect oily < watery * 0.9
}
