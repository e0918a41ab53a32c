// A short line in the view, which can be cut into pieces that each get a ray of their own.
import ../rings { Slant }
import ../sky { Vector }

// The line in the view from `point + way * low` to `point + way * high`. It includes `point`, and
// `way` is a unit direction.
pub data Line { point: Vector, way: Vector, low: F64, high: F64 }

pub fn Line.at(self, t: F64) -> Vector { @point + @way * t }

pub fn Line.length(self) -> F64 { @high - @low }

// Where the line crosses the rings' edges, as the viewer sees them.
pub fn Line.cuts(self, slant: Slant) -> List<F64> {
  slant.cuts(slant.landing(@point), slant.landing(@way), @low, @high)
}

// Passes the ends of each piece between the cuts, and how far along it to aim, from 0 to 1.
//
// The piece that has the line's own point aims at that. Any other aims as far along itself as that
// point is along the rest of the line, so rays that were evenly spread stay so.
pub fn Line.each_piece(self, cuts: [F64], visit: fn(F64, F64, F64)) {
  var from = @low
  for index in 0..=cuts.size {
    to = if index < cuts.size { cuts[index] } else { @high }
    if from < to {
      offset = if from <= 0.0 <= to {
        -from / (to - from)
      } else {
        (-to).floor_mod(@length()) / (@length() - (to - from))
      }

      // A ray right on a cut could round into the next piece.
      visit(from, to, offset.clamp(0.01, 0.99))
    }

    from = to
  }
}
