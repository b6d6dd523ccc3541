# Notes

## Open questions
None.

## Rules that must always hold
1. Failures above an athlete's best cleared height on the ordinary card never affect a tie-break, and
   a jump-off's jumps never count in the tie rules.
2. A higher clearance always beats a lower one. At the same height, the first supplied rule that
   tells two athletes apart decides.
3. Athletes equal under every rule share a place or are marked for a jump-off, and nobody else does.
   Only a jump-off's marks can separate them.
4. A card that continues after three consecutive failures is rejected, and no legal card is.
5. A cutoff never splits athletes who are equal, and never takes one over another who placed better.
   The reserves are a cutoff too.
6. Every changed place is explained from the cards, and the explanation accounts for the whole move.
   Nothing that a jump-off decided is blamed on the tie rules.
7. Every generated competition is valid.
8. No sheet is ranked with two names that differ only in case, in how an accent or an apostrophe was
   typed, in the kind or number of spaces between words, or in invisible characters.
9. No option that was given is silently replaced by another.
10. A jump-off only orders those who tied for first. Nobody else's place changes, and none of them
    falls behind anyone else.
11. A jump-off that breaks its rules is rejected, and no legal one is.
12. Naming reserves changes nobody's place, and nobody's Q or q.
13. A reserve always has a place, and is never also a qualifier.
14. Spaces or invisible characters before a row's opening quote never change the answer.
15. No sheet is ranked with a card's row that has no comma outside quotes.

## Other rules that a user would notice
- Tie rules are named on the command line, in order. The default is the usual countback: fewest
  jumps at the best height, then fewest failures up to and including it. A rule that's repeated
  within one `--ties` is accepted, and changes no place.
- Only a tie for first place in a final goes to a jump-off, unless first place is shared.
- In one round of a jump-off, an athlete who declines places behind one who fails. So `o`, `x` and
  `r` give places 1, 2 and 3.
- A jump-off's final rounds with no marks are ignored whatever their bars, and even if nobody takes
  part. Their headings still need a proper height.
- A heading is a JO heading if it starts with JO and no letter follows. It needs a space before its
  height, so `JO2.37` is rejected. The names' heading is never one.
- A wrong bar is reported on the line of the headings, and a wrong or missing mark on the athlete's.
- A lone athlete's `o`, in the round where all the others decline, counts toward their Best.
- A names' heading that's a lone digit from 1 to 9 is rejected, since that's how a spreadsheet saves
  a height such as 2.00. One that ends like a height is rejected even if it's a date, as in
  `Final 9.1.27`.
- Outside a jump-off, any mark after the third failure or a retirement, even a pass, rejects the
  sheet. So unused cells have to be blank, and not filled with dashes.
- The old module leaves equal numbers in the order of the sheet.
- A card may stop short of three failures with no `r`, and the athlete is taken to have stopped.
- One bad card rejects the whole sheet. The first fault found is reported, with its line.
- Failures carry over a blank cell just as over a pass, so `x` means the same as `x-`.
- A height has one digit of metres and up to two decimals, so one typed in centimetres is rejected.
- Marks may be in either case, and a pass may also be an en dash, an em dash or a minus sign.
  Blank rows are ignored, and a line may end with LF, CR LF or CR alone.
- A sheet needs a height and a card. Two real namesakes have to be told apart by hand.
- A name can't have a control character. That includes a tab inside it and a mark that changes the
  direction of text, though one is a kind of space and the other is invisible.
- Before a row's opening quote, a form feed or a mark that changes the direction of text is ignored
  like any other space or invisible character. Nothing is ignored before a later cell's quote.
- A row that holds only invisible characters isn't blank, so it's rejected as a card with no
  comma. If it has commas too, it's rejected as a card with no name.
- Going from 5 to =5 counts as a changed place. An athlete who passes one rival and is passed by
  another, and so ends alone in the same place, isn't listed.
- In the totals, a place that changed for two causes is counted under both. So a tie that the old
  module left in the order of the sheet, and that an added rule breaks the other way, counts under
  each.
- The old module has no cutoffs, so "now qualifies" compares with the same cutoff on the old places.
- A reserve hasn't qualified, so the explanations and the totals read the same with `--reserves`.
- A repeated option is reported before any other fault in the command line, and even beside `--help`.
- Athletes who share a place are listed in the order of the sheet.
