// Plain values that the tests share, and that need no server.
import time { Date }
import ../share/figures { Frauds, FraudsCaught, Referrals, Settings, setting }

pub fn march(day: Int) -> Date { Date.of(2027, 3, day) else panic("March has no such day") }

pub fn rule_with(figures: [(Referrals, FraudsCaught)]) -> Settings {
  List.filled_by(figures.size, i => setting(i, "Level {i}", figures[i].0, figures[i].1))
}

// Small figures make ties and exact fits common.
pub type Small = Int where 0 <= it <= 12
pub type Drawn = List<(Small, Small)> where 1 <= it.size <= 5

pub fn drawn_rule(drawn: Drawn) -> Settings {
  rule_with(drawn.map(((referrals, halves)) => {
    (Referrals(referrals), FraudsCaught(Frauds.units(min(referrals, halves) * 50)))
  }))
}
