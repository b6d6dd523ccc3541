# Notes

## Open questions
None.

## Rules that must always hold
1. Failures above an athlete's best cleared height on the ordinary card never affect a tie-break, and
   a jump-off's jumps never count in the tie rules.
2. A higher clearance always beats a lower one. At the same height, the first supplied rule that
   tells two athletes apart decides.
3. Athletes equal under every rule share a place or are marked for a jump-off, and nobody else does.
   Only a jump-off's marks can separate them.
4. A jump-off only orders those who tied for first. Nobody else's place changes, and none of them
   falls behind anyone else.
5. A card that continues after three consecutive failures is rejected, and so is a jump-off that
   breaks its rules. No legal card or jump-off is.
6. A cutoff never splits athletes who are equal, and never takes one over another who placed better.
   The reserves are a cutoff too.
7. A reserve always has a place, and is never also a qualifier. Naming reserves changes nobody's
   place, and nobody's Q or q.
8. Every changed place is explained from the cards, and the explanation accounts for the whole move.
   Nothing that a jump-off decided is blamed on the tie rules.
9. Every generated competition is valid.
10. No sheet is ranked with two names that differ only in case, in how an accent or an apostrophe was
    typed, in the kind or number of spaces between words, or in invisible characters.
11. No sheet is ranked with a card's row that has no comma outside quotes.
12. Spaces or invisible characters before a row's opening quote never change the answer.
13. No option that was given is silently replaced by another.

## Other rules that a user would notice
These are the ones that neither SPEC.md nor README.md gives.

### The sheet
- A sheet needs a height and a card. One fault rejects all of it, and the first one found is reported
  with its line. A jump-off's wrong bar is on the line of the headings, and a wrong or missing mark is
  on the athlete's.
- A line may end with LF, CR LF or CR alone. Blank rows are ignored, but a row of invisible characters
  isn't blank. It's rejected as a card with no comma, or if it has commas, as a card with no name.
- A height has one digit of metres and up to two decimals. So one in centimetres is rejected, and so
  is a names' heading that's a lone digit from 1 to 9, which is how a spreadsheet saves 2.00.
- A name can't have a control character inside it, not even a tab or a mark that changes the direction
  of text. Before a row's opening quote, those two and a form feed count as spaces or as invisible.
- Marks may be in either case, and a pass may also be an en dash, an em dash or a minus sign.
- Failures carry over a blank cell just as over a pass. A card may stop short of three with no `r`,
  and the athlete is taken to have stopped. After the third, or a retirement, even a pass rejects the
  sheet, so unused heights have to be blank.
- Any heading but the names' is a jump-off's if it starts with JO and no letter follows. It needs a
  space and then a proper height, so `JO2.37` is rejected. That's all that is checked of final rounds
  with no marks, so they may have any bar, and nobody need take part.

### The results
- Athletes who share a place are listed in the order of the sheet.
- Going from 5 to =5 counts as a changed place. An athlete who passes one rival and is passed by
  another, and so ends alone in the same place, isn't listed.
- The old module has no cutoffs, so "now qualifies" compares with the same cutoff on the old places.
- In the totals, a place that changed for two causes is counted under both.

### The options
- A rule that's repeated within one `--ties` is accepted, and changes no place.
- A repeated option is reported before any other fault in the command line, and even beside `--help`.
