// How far one pour has run at some moment. Time is counted in letters: the glaze enters the tiles
// of the first letter from time 0 to 1, those of the second from 1 to 2, and so on.
import ../flavors { Color }
import ../game { Pour }
import ../tiles { Tile }
import ./dome { Dome }
import ./point { Point }
import ./streams

// After the last letter, the drips go on running for this long.
pub const settling_time = 3.0

// The glaze on a tile that was bare. `spread` and `sag` go from 0 to 1, as it fills the tile from
// its `entry`, and then as it drips from the bottom.
pub data Patch { tile: Tile, center: Point, entry: Point, spread: F64, sag: F64 }

// Where a pour runs over older glaze, it leaves a trail.
pub data Trail { from: Point, to: Point }

pub data Layer { color: Color, patches: List<Patch>, trails: List<Trail> }

pub fn duration(pour: Pour) -> F64 { F64(pour.word.size) + settling_time }

pub fn Layer.at(dome: Dome, pour: Pour, color: Color, time: F64) -> Layer {
  old_glaze = pour.source.map(tile => dome.center(tile))
  var patches = List<Patch>(), trails = List<Trail>()
  for link in streams.links(dome, pour) {
    age = time - F64(link.step)
    if age <= 0.0 { break }
    if link.step > 0 and (old_glaze.has(link.from) or old_glaze.has(link.to)) {
      trails.push(Trail { from: link.from, to: link.from.toward(link.to, min(age, 1.0)) })
    }

    if pour.fresh.has(link.tile) and not patches.any(patch => patch.tile == link.tile) {
      entry = link.from.toward(link.to, 0.3)
      sag = eased((age - 0.8) / settling_time)
      patches.push(Patch { tile: link.tile, center: link.to, entry, spread: eased(age / 1.3), sag })
    }
  }

  Layer { color, patches, trails }
}

// Whether the glaze has reached this tile's letter.
pub fn Layer.covers(self, tile: Tile) -> Bool {
  @patches.any(patch => patch.tile == tile and patch.spread > 0.55)
}

// Goes from 0 to 1, quickly at first, as something thick does.
pub fn eased(fraction: F64) -> F64 { 1.0 - (1.0 - fraction.clamp(0.0, 1.0)).powi(2) }
