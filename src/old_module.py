"""The Python side of old_module.stet. The old module runs as it is, faults included."""

from decimal import Decimal

import highjump
from stet import BadSheet, Mark, OldResult, Outcome

OUTCOMES = {
    highjump.CLEARED: Outcome.cleared,
    highjump.FAILED: Outcome.failed,
    highjump.PASSED: Outcome.passed,
    highjump.RETIRED: Outcome.retired,
}


def results(sheet, invisibles):
    try:
        _check_name_heading(sheet, invisibles)
        cards = highjump.read_cards(sheet)
    except highjump.SheetError as error:
        raise BadSheet(error.line, error.message) from error
    return [
        OldResult(card.line, card.name, _marks(card), highjump.score(card), place)
        for card, place in zip(cards, highjump.places(cards))
    ]


def _check_name_heading(sheet, invisibles):
    """The old module skips the first cell, so a height there would move every mark up a height."""
    rows = highjump._read_rows(sheet)
    if not rows:
        return
    line, (typed, *_) = rows[0]
    first = typed.translate(str.maketrans("", "", invisibles)).strip()
    if _is_height(first):
        raise highjump.SheetError(
            line,
            f"the first column is for names, so {first} needs a heading before it, as in Athlete,{first}",
        )


def _is_height(cell):
    try:
        highjump._read_heights(1, ["Athlete", cell])
    except highjump.SheetError:
        return False
    return True


def _marks(card):
    return [Mark(Decimal(height).scaleb(-2), OUTCOMES[symbol]) for height, symbol in card.marks]
