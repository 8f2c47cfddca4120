// A chart of the frauds that are caught as the referrals grow, and where the draft plan stands.
import locale
import ../../share/figures { Frauds, Totals }
import ../../src/ranking { Ranking }
import ./axis { Axis }

// The plot's size, in the drawing's own units. The labels go round it.
const width = 250.0
const height = 120.0

// Frauds are measured in hundredths.
type Plot { across: Axis, up: Axis }

// A long, flat tail would squeeze the part that matters, so this stops at about twice the capacity.
fn Plot.new(last: Totals, draft: Totals, capacity: Int?) -> Plot {
  needed = max(capacity else last.referrals, draft.referrals)
  Plot {
    across: Axis.reaching(last.referrals.clamp(needed, 2 * needed)),
    up: Axis.reaching(last.frauds.units),
  }
}

fn Plot.x(self, referrals: Int) -> F64 { width * @across.fraction(referrals) }

fn Plot.y(self, frauds: Frauds) -> F64 { height * (1.0 - @up.fraction(frauds.units)) }

fn Plot.points(self, path: [Totals]) -> Text {
  path.map(it => "{@x(it.referrals).to_fixed(1)},{@y(it.frauds).to_fixed(1)}").join(" ")
}

pub view Curve(ranking: Ranking, draft: Totals, capacity: Int?) {
  live path = [ranking.start] + ranking.steps.map(ranked => ranked.totals)
  live taken = ranking.steps.count(ranked => ranked.is_taken)
  live plot = Plot(@path[@path.size - 1], draft, capacity)

  <figure>
    <svg
      viewBox="-30 -24 294 176"
      role="img"
      aria-label="Frauds caught against referrals. “Steps by yield” has the same figures."
    >
      <Grid plot={@plot}/>
      if capacity is some(limit) {
        <line class="capacity" x1={@plot.x(limit)} x2={@plot.x(limit)} y1="0" y2={height}/>
      }

      // This cuts off the curve at the plot's edge.
      <svg width={width} height={height}>
        <polyline class="beyond" points={@plot.points(@path[@taken..])}/>
        <polyline class="taken" points={@plot.points(@path[..@taken + 1])}/>
      </svg>
      <circle
        class="draft"
        cx={@plot.x(draft.referrals).round()}
        cy={@plot.y(draft.frauds).round()}
        r="4.5"
      />
    </svg>
    <figcaption>
      <span><i class="draft"></i>"Draft"</span>
      <span><i class="taken"></i>"Suggested"</span>
      <span><i class="beyond"></i>"Next"</span>
      <span><i class="capacity"></i>"Capacity"</span>
    </figcaption>
  </figure>
}

view Grid(plot: Plot) {
  <g class="up">
    for tick in plot.up.ticks() {
      frauds = Frauds.units(tick)
      <line x1="0" x2={width} y1={plot.y(frauds)} y2={plot.y(frauds)}/>
      <text x="-6" y={plot.y(frauds)}>{locale.compact(frauds)}</text>
    }
  </g>
  <g class="across">
    for tick in plot.across.ticks() {
      <text x={plot.x(tick)} y={height + 14.0}>{locale.compact(tick)}</text>
    }
  </g>
  <text x="-30" y="-13">"Frauds caught"</text>
  <text x={width / 2.0} y={height + 28.0} text-anchor="middle">"Referrals"</text>
}
