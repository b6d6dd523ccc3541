// Who goes through from a qualification round.
import ./cards { Height }
import ./countback { Rule, Tally, is_ahead, is_equal }
import ./ranking

pub type PlaceCount = Int where it >= 1, "must be at least 1"

// A final has neither a standard nor a number of places.
pub data Cutoff { standard: Height? = none, top: PlaceCount? = none, reserves: PlaceCount? = none }

pub type Qualification = by_height | by_place | out

pub fn Cutoff.is_set(self) -> Bool { @standard is not none or @top is not none }

pub fn Cutoff.judge(self, best: Height, place: Int) -> Qualification {
  claim (result == :by_height) == (@standard is some(height) and best >= height)
  claim (result == :by_place) == (result != :by_height and @top is some(last) and place <= last)

  if @standard is some(standard) and best >= standard { return :by_height }
  if @top is some(top) and place <= top { :by_place } else { :out }
}

// Nobody is left out while someone who did no better goes through.
pub proof fn cutoffs_are_fair(cutoff: Cutoff, a: Tally, b: Tally, field: [Tally], rules: [Rule]) {
  require field.has(a), field.has(b)
  require is_ahead(a, b, rules) or is_equal(a, b, rules)
  claim if cutoff.judge(b.best, ranking.place(b, field, rules).number) != :out {
    cutoff.judge(a.best, ranking.place(a, field, rules).number) != :out
  }

  ranking.places_follow_the_rules(a, b, field, rules)
}
