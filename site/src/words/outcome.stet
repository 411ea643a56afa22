// The words that report how a show ended.
import ../rules/problem { Verdict }
import ../rules/timing { spoken }

pub fn headline(verdict: Verdict) -> Text {
  match verdict {
    :fits(0) => "Show finishes dead on the hour"
    :fits(spare) => "Show finishes with {spoken(spare)} to spare"
    :dead_air(seconds) => "Station falls silent for {spoken(seconds)}"
    :chopped(seconds) => "News cuts off the last {spoken(seconds)}"
  }
}
