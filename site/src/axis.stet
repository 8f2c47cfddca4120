// A chart's axis, which runs from 0 to a round number.

const max_gaps = 5

pub type Axis { gap: Int, gaps: Int }

pub fn Axis.reaching(largest: Int) -> Axis {
  var power = 1
  loop {
    for digit in [1, 2, 5] {
      gap = digit * power
      if gap * max_gaps >= largest { return Axis { gap, gaps: max(1, largest.ceil_div(gap)) } }
    }

    power *= 10
  }
}

pub fn Axis.ticks(self) -> List<Int> { List.filled_by(@gaps + 1, i => i * @gap) }

// How far along a value is, from 0 at the axis's start to 1 at its end.
pub fn Axis.fraction(self, value: Int) -> F64 { F64(value) / F64(@gap * @gaps) }

expect Axis.reaching(0).ticks() == [0, 1]
expect Axis.reaching(500).ticks() == [0, 100, 200, 300, 400, 500]
expect Axis.reaching(501).ticks() == [0, 200, 400, 600]
