// The beads of a chain, whether it's growing or finished.
import shading { Quad, Rgb, Rgba, Vec2, exp }
import ../motion/curl { Curl }
import ../motion/tail { Link }
import ./ink { Figure }

const bead_radius: F32 = 0.185

pub data Pearl { at: Vec2, color: Rgb, radius: F32, shine: F32 }

pub fn pearl(link: Link, scale: F32 = 1, shine: F32 = 0.06) -> Pearl {
  Pearl { at: link.at, color: ink.bead_color(link.bead), radius: bead_radius * scale, shine }
}

// A chain flashes as it's finished.
pub fn curl_pearls(finished: Curl) -> List<Pearl> {
  (scale, shine) = (finished.scale(), 0.1 + exp(-finished.age * 0.8) * 0.7)
  finished.links().map(link => pearl(link, scale, shine))
}

pub Pearl is Figure {
  fn quad(self) -> Quad { Quad.square(@at, @radius * 5) }

  fn color_at(self, pixel: Vec2, blur: F32) -> Rgba {
    halo = ink.glow(@color * @shine, (pixel - @at).length(), @radius * 5 + 1e-6)
    ink.over(ink.glass_bead(@color, pixel - @at, @radius, blur), halo)
  }
}
