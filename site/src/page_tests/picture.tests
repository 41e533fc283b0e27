// Each kind of thing in the cell shows in the picture, where a twin of the world says that it
// should.
import shading { Vec2, vec2 }
import test_tabs { wait }
import ../motion/tail { Link }
import ../track
import ../world { World }
import ./helpers { bead_shows, look, open_page, point_at, shows }

with test_tabs

test "each word is drawn at its knot, in the color of its bead" {
  set_time_limit(3m)
  tab = open_page()
  look(tab)
  knots = World(:rare_word).tracks[1].rope.knots
  for k, hex in [0x45e3cd, 0xffc247, 0xff80b8, 0xa5e35a, 0x5aa7ff] {
    expect shows(tab, knots[k] - vec2(0, 0.29), hex)
  }

  // The knob and the arrow stick out beyond the first word and the last.
  expect shows(tab, knots[1].mix(knots[0], 2), 0xc9d8ee)
  expect shows(tab, knots[28].mix(knots[29], 2.15), 0xc9d8ee)
}

test "each bead's station is drawn in its color" {
  set_time_limit(3m)
  tab = open_page()
  look(tab)
  stations = World(:rare_word).swarm.stations
  for k, hex in [0xffc247, 0xa5e35a, 0x45e3cd, 0x5aa7ff, 0xb98cff, 0xff80b8] {
    expect shows(tab, stations[k].at, hex)
  }
}

test "readers are drawn on their words, red in the jam and blue in free traffic" {
  set_time_limit(3m)
  tab = open_page()
  look(tab)
  twin = World(:rare_word)
  for (index, place, hex) in [(0, 1, 0xb03c30), (0, 4, 0xb03c30), (1, 2, 0x354b9c)] {
    track = twin.tracks[index]
    along = F32(track.strand.readers[place].at)
    expect shows(tab, track.rope.point(along) + track.rope.up(along), hex)
  }
}

test "growing chains and finished curls show their beads in order" {
  set_time_limit(3m)
  tab = open_page()
  look(tab)
  twin = World(:rare_word)
  growing = twin.ribosomes[twin.tracks[1].strand.readers[1].id].tail.links
  expect growing[..12].all(link => bead_shows(tab, link))
  expect twin.curls.any(curl => curl.links().all(link => bead_shows(tab, link)))
}

test "a carrier is drawn with a bead only when it has one" {
  set_time_limit(3m)
  tab = open_page()
  look(tab)
  swarm = World(:rare_word).swarm
  var loaded = List<Bool>(), empty = List<Bool>(), called = List<Bool>()
  for id, swimmer in swarm.swimmers {
    at = swimmer.at + swimmer.up * (0.56 + swimmer.forward * 0.29)
    is_seen = bead_shows(tab, Link { bead: swarm.fleet.carriers[id].kind.bead, at })
    match swimmer.errand {
      :roaming(_) => loaded.push(is_seen)
      :delivering(_) => called.push(is_seen)
      :returning => empty.push(is_seen)
      :reloading(_) => continue
    }
  }

  // Some are hidden behind other things, which may happen to be of the same color.
  expect loaded.count(seen => seen) * 3 > loaded.size * 2
  expect called.count(seen => seen) * 3 > called.size * 2
  expect empty.count(seen => seen) * 8 < empty.size
}

fn line(from: Vec2, to: Vec2) -> List<Vec2> {
  List.filled_by(60, k => from.mix(to, 0.2 + F32(k) / 100))
}

test "a rare word is a star with letters on it, and a dotted line leads to its carrier" {
  set_time_limit(3m)
  tab = open_page()
  look(tab)
  twin = World(:rare_word)
  id = twin.swarm.fleet.carriers.find_where(carrier => carrier.kind == :agg)
    else panic("AGG has one")
  (rope, lone) = (twin.tracks[0].rope, twin.swarm.swimmers[id])
  expect shows(tab, rope.knots[21] + rope.up(21) * 0.48, 0x5aa7ff)
  expect not shows(tab, rope.knots[28] + rope.up(28) * 0.48, 0x5aa7ff)
  expect line(rope.knots[21] - vec2(0.4, 0), rope.knots[21] + vec2(0.4, 0))
    .any(at => shows(tab, at, 0x203858))
  expect line(rope.knots[21], lone.at).count(at => shows(tab, at, 0x4d90dc)) >= 8
}

test "the cell's fluid fills its membrane, and the pointer puts a ring on a word" {
  set_time_limit(3m)
  tab = open_page()
  knot = World(:rare_word).tracks[0].rope.knots[27]
  point_at(tab, knot)
  look(tab)
  expect shows(tab, knot + vec2(0, 0.85), 0xffffff)
  expect line(vec2(-24, 0), vec2(-22, 0)).any(at => shows(tab, at, 0x408090))
  expect shows(tab, vec2(-21, 1), 0x103858) and not shows(tab, vec2(-23, 13), 0x103858)
}

test "without a GPU the page says so, and it draws again when the GPU comes back" {
  set_time_limit(3m)
  tab = open_page()
  expect not tab.is_visible("This page needs WebGPU.")
  tab.lose_gpu()
  wait(3s)
  expect tab.is_visible("This page needs WebGPU.")
  wait(5s)
  look(tab)
  expect shows(tab, World(:rare_word).swarm.stations[0].at, 0xffc247)
}
