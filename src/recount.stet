// Ranks a sheet's cards again, and keeps each new place beside the old one. This file has the
// types, and `Recount.new` runs the stages. Each subject has a part, with its code and then its
// promises:
// - by_cards places everyone by the tie rules.
// - by_jump_off checks any jump-off, and places those who took part.
// - places has the promises about the outcome of both.
// - reserves numbers those who are next in line.
//
// In all of them, a `pub proof fn` is a promise to users, and a private one only helps a proof.
part recount/by_cards, recount/by_jump_off, recount/places, recount/reserves

import ./cards { Card, Height, Mark }
import ./countback { Rule, Tally, is_ahead, is_equal, tally, usual_rules }
import ./cutoff { Cutoff, Qualification }
import ./jump_off { Exit, Round, exit_of, has_legal_bars, has_legal_marks, is_better, outlasts }
import ./sheet_reader { BadSheet }
import ./ranking { Place }
import ./sheet { Entry, Sheet }

// What the organizers supply.
pub data Format {
  rules: List<Rule> = usual_rules,
  shares_first: Bool = false,
  cutoff: Cutoff = Cutoff {},
}

// A qualification round has no winner to find.
fn Format.allows_jump_off(self) -> Bool { not @shares_first and not @cutoff.is_set() }

pub data Standing {
  card: Card,
  tally: Tally,
  late_failures: Size,  // above the best height, so only the old module counts them
  card_place: Place,    // by the tie rules, before any jump-off
  takes_part: Bool,     // in the jump-off, whether or not any of it has been jumped
  exit: Exit?,          // from the jump-off
  place: Place,
  qualification: Qualification,
  old_score: Int,
  old_place: Int,
}

// Says whether the athlete is marked for a jump-off, or for more rounds of one.
pub fn Standing.is_waiting(self) -> Bool { @takes_part and jump_off.is_waiting(@exit, @place) }

// The athlete needs a place to qualify, and just one of the two places is good enough.
pub spec fn has_crossed(standing: Standing, cutoff: Cutoff) -> Bool {
  has_standard = cutoff.standard is some(height) and standing.tally.best >= height
  not has_standard
    and cutoff.top is some(last)
    and (standing.old_place <= last) != (standing.place.number <= last)
}

// Says whether the same cutoff, applied to the old place, would have gone the other way.
pub fn Standing.crossed(self, cutoff: Cutoff) -> Bool {
  claim if @qualification == cutoff.judge(@tally.best, @place.number) {
    result == has_crossed(self, cutoff)
  }

  cutoff.judge(@tally.best, @old_place) != @qualification
}

// The standings and the cards with no marks are in the order of the sheet.
pub type Recount {
  pub readonly format: Format,
  pub readonly standings: List<Standing>,
  pub readonly no_marks: List<Card>,
  pub readonly rounds: List<Round>,
}
  claim every card in @no_marks { tally(card) is none }
  claim every standing in @standings { is_ranked(standing, tallies(@standings), @format) }
  claim every standing in @standings { splits_failures(standing) }
  claim is_legal_jump_off(@rounds, @standings)
  claim every standing in @standings { is_settled(standing, @standings, @rounds) }

// Nobody is lost or listed twice, and each athlete keeps the old module's own number and place.
spec fn lists_everyone(recount: Recount, entries: [Entry]) -> Bool {
  are_placed(recount.standings, entries)
    and recount.no_marks == entries.map(entry => entry.card).filter(card => tally(card) is none)
    and recount.standings.size + recount.no_marks.size == entries.size
}

pub fn Recount.new(given: Sheet, format: Format) -> Recount {
  claim succeeds == is_legal_jump_off(given.rounds, rank(given.entries, format))
  claim if succeeds {
    result.format == format
      and result.rounds == given.rounds
      and lists_everyone(result, given.entries)
  }

  var standings = rank(given.entries, format)
  check_jump_off(given, standings)
  spec ranked = standings
  settle(edit standings, given.rounds)
  proof same_athletes_take_part(standings, ranked)
  no_marks = given.entries.map(entry => entry.card).filter(card => tally(card) is none)
  proof each_entry_is_listed_once(given.entries)
  Recount { format, standings, no_marks, rounds: given.rounds }
}

// A step for `Recount.new`.
proof fn each_entry_is_listed_once(entries: [Entry]) {
  claim entries.filter(entry => tally(entry.card) is not none).size
      + entries.map(entry => entry.card).filter(card => tally(card) is none).size
    == entries.size
}
