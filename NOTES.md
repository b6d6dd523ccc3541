# Notes

## Open questions
- **How are the tie rules supplied?** The spec doesn't list them. They're named on the command line,
  in order. The default is the usual countback: fewest jumps at the best height, then fewest
  failures up to and including it.
- **Which ties go to a jump-off?** Only a tie for first place, and not in a qualification round or
  when the organizers say that first place is shared. A jump-off's own jumps aren't on the cards,
  so its result can't be entered.
- **Does a pass after the third failure continue a card?** Here it does, as does a retirement: any
  mark at all is rejected. Sheets that fill unused cells with dashes have to leave them blank.
- **What did the old module do with equal numbers?** The spec gives shared places to the new
  version, so the old one leaves such athletes in the order of the sheet.

## Rules that must always hold
1. Failures above an athlete's best cleared height never affect a tie-break.
2. A higher clearance always beats a lower one. At the same height, the first supplied rule that
   tells two athletes apart decides.
3. Athletes equal under every rule share a place or are marked for a jump-off, and nobody else does.
4. A card that continues after three consecutive failures is rejected, and no legal card is.
5. A cutoff never splits athletes who are equal, and never takes one over another who placed better.
6. Every changed place is explained from the cards, and the explanation accounts for the whole move.
7. Every generated competition is valid.
