// Ranks a sheet's cards again, and keeps each new place beside the old one.
part recount/by_jump_off, recount/reserves

import ./cards { Card, Height, Mark }
import ./countback { Rule, Tally, is_ahead, is_equal, tally, usual_rules }
import ./cutoff { Cutoff, Qualification }
import ./jump_off { Exit, Round, exit_of, has_legal_bars, has_legal_marks, is_better, outlasts }
import ./old_module { BadSheet }
import ./ranking { Place }
import ./sheet { Entry, Sheet }

// What the organizers supply.
pub data Format {
  rules: List<Rule> = usual_rules,
  shares_first: Bool = false,
  cutoff: Cutoff = Cutoff {},
}

// A qualification round has no winner to find.
fn Format.has_jump_off(self) -> Bool { not @shares_first and not @cutoff.is_set() }

pub data Standing {
  card: Card,
  tally: Tally,
  late_failures: Size,  // above the best height, so only the old module counts them
  card_place: Place,    // by the tie rules, before any jump-off
  exit: Exit?,          // from the jump-off
  place: Place,
  qualification: Qualification,
  old_score: Int,
  old_place: Int,
}

pub fn Standing.takes_part(self) -> Bool { @card_place.tie == :jump_off }

// The athlete needs a place to qualify, and just one of the two places is good enough.
pub spec fn has_crossed(standing: Standing, cutoff: Cutoff) -> Bool {
  has_standard = cutoff.standard is some(height) and standing.tally.best >= height
  not has_standard
    and cutoff.top is some(last)
    and (standing.old_place <= last) != (standing.place.number <= last)
}

// Says whether the same cutoff, applied to the old place, would have gone the other way.
pub fn Standing.crossed(self, cutoff: Cutoff) -> Bool {
  claim if @qualification == cutoff.judge(@tally.best, @place.number) {
    result == has_crossed(self, cutoff)
  }

  cutoff.judge(@tally.best, @old_place) != @qualification
}

// The standings and the cards with no marks are in the order of the sheet.
pub type Recount {
  pub readonly format: Format,
  pub readonly standings: List<Standing>,
  pub readonly no_marks: List<Card>,
  pub readonly rounds: List<Round>,
}
  claim every card in @no_marks { tally(card) is none }
  claim every standing in @standings { is_ranked(standing, tallies(@standings), @format) }
  claim every standing in @standings { splits_failures(standing) }
  claim is_legal_jump_off(@rounds, @standings)
  claim every standing in @standings { is_settled(standing, @standings, @rounds) }

pub spec fn tallies(standings: [Standing]) -> [Tally] { standings.map(standing => standing.tally) }

// The card's place and the qualification come from the tallies and the format, and from nothing
// else.
pub spec fn is_ranked(standing: Standing, field: [Tally], format: Format) -> Bool {
  own = standing.tally
  number = 1 + field.count(rival => is_ahead(rival, own, format.rules))
  is_tied = field.count(rival => is_equal(rival, own, format.rules)) > 1
  is_final = format.cutoff.standard is none and format.cutoff.top is none
  tally(standing.card) == own
    and standing.card_place.number == number
    and (standing.card_place.tie != :untied) == is_tied
    and (standing.card_place.tie == :jump_off)
      == (is_tied and number == 1 and is_final and not format.shares_first)
    and standing.qualification == format.cutoff.judge(own.best, standing.place.number)
}

// The late failures are those above the best height, and every other failure is in the tally.
pub spec fn splits_failures(standing: Standing) -> Bool {
  marks = standing.card.marks
  standing.late_failures
      == marks.count(mark => mark.outcome == :failed and mark.height > standing.tally.best)
    and standing.tally.failures + standing.late_failures
      == marks.count(mark => mark.outcome == :failed)
}

// Nobody is lost or listed twice, and each athlete keeps the old module's own number and place.
spec fn lists_everyone(recount: Recount, entries: [Entry]) -> Bool {
  are_placed(recount.standings, entries)
    and recount.no_marks == entries.map(entry => entry.card).filter(card => tally(card) is none)
    and recount.standings.size + recount.no_marks.size == entries.size
}

spec fn are_placed(standings: [Standing], entries: [Entry]) -> Bool {
  placed = entries.filter(entry => tally(entry.card) is not none)
  standings.map(standing => standing.card) == placed.map(entry => entry.card)
    and every at, entry in placed {
      standings[at].old_score == entry.old_score and entry.old_place == standings[at].old_place
    }
}

pub fn Recount.new(given: Sheet, format: Format) -> Recount {
  claim succeeds == is_legal_jump_off(given.rounds, rank(given.entries, format))
  claim if succeeds {
    result.format == format
      and result.rounds == given.rounds
      and lists_everyone(result, given.entries)
  }

  var standings = rank(given.entries, format)
  check_jump_off(given, standings)
  spec ranked = standings
  settle(edit standings, given.rounds)
  proof same_athletes_take_part(standings, ranked)
  no_marks = given.entries.map(entry => entry.card).filter(card => tally(card) is none)
  proof each_entry_is_listed_once(given.entries)
  Recount { format, standings, no_marks, rounds: given.rounds }
}

// Places everyone who cleared a height, by the tie rules alone.
fn rank(entries: [Entry], format: Format) -> List<Standing> {
  claim are_placed(result, entries)
  claim every standing in result {
    is_ranked(standing, tallies(result), format) and splits_failures(standing)
  }

  claim every own in result { own.exit is none and own.place == own.card_place }

  placed = entries.filter(entry => tally(entry.card) is not none)
  field = placed.map(entry => tally(entry.card) else panic("it has a clearance"))
  var standings = List<Standing>()
  for at, entry in placed {
    invariant standings.size == at
    invariant every done, standing in standings {
      standing.card == placed[done].card
        and standing.tally == field[done]
        and standing.old_score == placed[done].old_score
        and placed[done].old_place == standing.old_place
        and is_ranked(standing, field, format)
        and splits_failures(standing)
        and standing.exit is none
        and standing.place == standing.card_place
    }

    own = field[at]
    place = ranking.place(own, field, format.rules, not format.has_jump_off())
    proof failures_split_at(entry.card.marks, own.best)
    standings.push(Standing {
      card: entry.card,
      tally: own,
      late_failures: entry.card.marks.count(
        mark => mark.outcome == :failed and mark.height > own.best
      ),
      card_place: place,
      exit: none,
      place,
      qualification: format.cutoff.judge(own.best, place.number),
      old_score: entry.old_score,
      old_place: entry.old_place else panic("the old module places everyone who cleared a height"),
    })
  }

  prove tallies(standings) == field
  standings
}

proof fn failures_split_at(marks: [Mark], height: Height) {
  claim marks.count(mark => mark.outcome == :failed and mark.height <= height)
      + marks.count(mark => mark.outcome == :failed and mark.height > height)
    == marks.count(mark => mark.outcome == :failed)
}

proof fn each_entry_is_listed_once(entries: [Entry]) {
  claim entries.filter(entry => tally(entry.card) is not none).size
      + entries.map(entry => entry.card).filter(card => tally(card) is none).size
    == entries.size
}

// What any two athletes can rely on, in the recount that's printed.
pub proof fn rivals_are_treated_fairly(recount: Recount, a: Standing, b: Standing) {
  require recount.standings.has(a), recount.standings.has(b)

  spec rules = recount.format.rules
  claim if a.tally.best > b.tally.best { a.place.number < b.place.number }
  claim (a.card_place.number < b.card_place.number) == is_ahead(a.tally, b.tally, rules)
  claim (a.card_place.number == b.card_place.number) == is_equal(a.tally, b.tally, rules)

  // Only a jump-off can separate equals.
  spec are_equal = is_equal(a.tally, b.tally, rules)
  claim (a.place.number < b.place.number)
    == (is_ahead(a.tally, b.tally, rules) or (are_equal and outlasts(a.exit, b.exit)))
  claim (a.place.number == b.place.number) == (are_equal and a.exit == b.exit)
  claim if are_equal and a.exit != b.exit { a.takes_part() and b.takes_part() }
  claim if a.place.number == b.place.number {
    a.place == b.place and a.qualification == b.qualification
  }

  claim if a.place.number < b.place.number and a.qualification == :out { b.qualification == :out }

  card_places_follow_the_rules(recount, a, b)
  jump_off_harms_nobody(recount, a, b)
  jump_off_harms_nobody(recount, b, a)
  if a.takes_part() and b.takes_part() {
    lasting_longer_places_better(recount, a, b)
    lasting_longer_places_better(recount, b, a)
  }
}

proof fn card_places_follow_the_rules(recount: Recount, a: Standing, b: Standing) {
  require recount.standings.has(a), recount.standings.has(b)

  spec rules = recount.format.rules
  claim (a.card_place.number < b.card_place.number) == is_ahead(a.tally, b.tally, rules)
  claim (a.card_place.number == b.card_place.number) == is_equal(a.tally, b.tally, rules)
  claim if a.card_place.number == b.card_place.number { a.card_place == b.card_place }

  ranking.places_follow_the_rules(a.tally, b.tally, tallies(recount.standings), rules, false)
}

proof fn lasting_longer_places_better(recount: Recount, a: Standing, b: Standing) {
  require recount.standings.has(a), recount.standings.has(b), a.takes_part(), b.takes_part()
  claim if outlasts(a.exit, b.exit) { a.place.number < b.place.number }
  claim if a.exit == b.exit { a.place == b.place }
}

// A place is one more than the number who are placed better, and is tied if someone else has it.
pub proof fn places_count_the_rivals(recount: Recount, own: Standing) {
  require recount.standings.has(own)
  claim own.place.number
    == 1 + recount.standings.count(rival => rival.place.number < own.place.number)
  claim (own.place.tie != :untied)
    == (recount.standings.count(rival => rival.place.number == own.place.number) > 1)

  spec rules = recount.format.rules
  if own.takes_part() {
    prove every rival in recount.standings {
      (rival.place.number < own.place.number)
          == (rival.takes_part() and outlasts(rival.exit, own.exit))
        and (rival.place.number == own.place.number)
          == (rival.takes_part() and rival.exit == own.exit)
    } by {
      rivals_are_treated_fairly(recount, rival, own)
      card_places_follow_the_rules(recount, rival, own)
    }
  } else {
    prove every rival in recount.standings {
      (rival.place.number < own.place.number) == is_ahead(rival.tally, own.tally, rules)
        and (rival.place.number == own.place.number) == is_equal(rival.tally, own.tally, rules)
    } by {
      rivals_are_treated_fairly(recount, rival, own)
      card_places_follow_the_rules(recount, rival, own)
    }

    tallies_count_alike(recount.standings, own.tally, rules)
  }
}

proof fn tallies_count_alike(standings: [Standing], own: Tally, rules: [Rule]) {
  claim tallies(standings).count(rival => is_ahead(rival, own, rules))
    == standings.count(rival => is_ahead(rival.tally, own, rules))
  claim tallies(standings).count(rival => is_equal(rival, own, rules))
    == standings.count(rival => is_equal(rival.tally, own, rules))
}

// Whatever everyone does above their best heights on the cards, the same jump-off gives the same
// places, and the qualifiers are the same.
pub proof fn late_marks_change_nothing(a: Recount, b: Recount) {
  require a.format == b.format, a.standings.size == b.standings.size
  require every at, own in a.standings { is_same_up_to_best(own, b.standings[at]) }
  require identical(a.rounds, b.rounds)
  require a.rounds.is_empty()
    or every at, own in a.standings { own.card.name == b.standings[at].card.name }
  claim every at, own in a.standings {
    own.place == b.standings[at].place and own.qualification == b.standings[at].qualification
  }

  // The tallies are the same, and they're all that the ranking sees.
  prove every at, own in a.standings { own.tally == b.standings[at].tally } by {
    // Each card is the same up to its best height.
    countback.failures_above_best_are_ignored(own.card, b.standings[at].card, own.tally.best)
  }

  prove tallies(a.standings) == tallies(b.standings)
  prove every at, own in a.standings { own.card_place == b.standings[at].card_place }
  prove every at, own in a.standings { own.exit == b.standings[at].exit }
}

spec fn is_same_up_to_best(a: Standing, b: Standing) -> Bool {
  best = a.tally.best
  b.tally.best == best
    and a.card.marks.filter(mark => mark.height <= best)
      == b.card.marks.filter(mark => mark.height <= best)
}
