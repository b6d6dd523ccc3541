# Notes

## Open questions
- **Should the Turkish İ and ı match i and I?** Case follows Unicode's default rules, which pair i
  with I. So `IŞIK` and `Işık` count as two athletes, as do `İPEK` and `ipek`, though in Turkish
  they differ only in case. Treating all four letters as one would catch that, but would also reject
  a sheet with two athletes whose names differ only by that dot.
- **Should invisible characters be ignored in the names' heading too?** A first row that starts with
  a height is rejected, but not if that cell also holds a zero-width space or the like. It's then
  taken for the heading, and every mark moves up one height with no warning.

## Rules that must always hold
1. Failures above an athlete's best cleared height never affect a tie-break.
2. A higher clearance always beats a lower one. At the same height, the first supplied rule that
   tells two athletes apart decides.
3. Athletes equal under every rule share a place or are marked for a jump-off, and nobody else does.
4. A card that continues after three consecutive failures is rejected, and no legal card is.
5. A cutoff never splits athletes who are equal, and never takes one over another who placed better.
6. Every changed place is explained from the cards, and the explanation accounts for the whole move.
7. Every generated competition is valid.
8. No sheet is ranked with two names that differ only in case, in how an accent was typed, in the
   kind or number of spaces between words, or in invisible characters.
9. No option that was given is silently replaced by another.

## Other rules that a user would notice
- Tie rules are named on the command line, in order. The default is the usual countback: fewest
  jumps at the best height, then fewest failures up to and including it. A rule that's repeated
  within one `--ties` is accepted, and changes no place.
- Only a tie for first place in a final goes to a jump-off, unless first place is shared. A
  jump-off's own jumps aren't on the cards, so its result can't be entered.
- Any mark after the third failure or a retirement, even a pass, rejects the sheet. So unused cells
  have to be blank, and not filled with dashes.
- The old module leaves equal numbers in the order of the sheet.
- A card may stop short of three failures with no `r`, and the athlete is taken to have stopped.
- One bad card rejects the whole sheet. The first fault found is reported, with its line.
- Failures carry over a blank cell just as over a pass, so `x` means the same as `x-`.
- A height has one digit of metres and up to two decimals, so one typed in centimetres is rejected.
- Marks may be in either case, and a pass may also be an en dash, an em dash or a minus sign.
  Blank rows are ignored, and a line may end with LF, CR LF or CR alone.
- A sheet needs a height and a card. Two real namesakes have to be told apart by hand.
- A name can't have a control character. That includes a tab inside it and a mark that changes the
  direction of text, though one is a kind of space and the other is invisible.
- A row that holds only invisible characters isn't blank, so it's rejected as a card with no name.
- Going from 5 to =5 counts as a changed place. An athlete who passes one rival and is passed by
  another, and so ends alone in the same place, isn't listed.
- In the totals, a place that changed for two causes is counted under both. So a tie that the old
  module left in the order of the sheet, and that an added rule breaks the other way, counts under
  each.
- The old module has no cutoffs, so "now qualifies" compares with the same cutoff on the old places.
- A repeated option is reported before any other fault in the command line, and even beside `--help`.
- Athletes who share a place are listed in the order of the sheet.
