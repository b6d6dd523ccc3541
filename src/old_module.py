"""A thin bridge to the organizers' older module, legacy/highjump.py, which runs faults and all.

It adds no rule, and only turns that module's values and errors into the program's. The first two
functions reach private ones, since sheet_reader.py has to take `highjump.read_cards` step by step.
"""

from decimal import Decimal

import highjump
from stet import BadSheet, Mark, OldResult, Outcome

OUTCOMES = {
    highjump.CLEARED: Outcome.cleared,
    highjump.FAILED: Outcome.failed,
    highjump.PASSED: Outcome.passed,
    highjump.RETIRED: Outcome.retired,
}


def read_heights(line, headings):
    """Returns the heights that follow the names' heading. There must be some, and they must rise."""
    try:
        return highjump._read_heights(line, headings)
    except highjump.SheetError as error:
        raise BadSheet(error.line, error.message) from error


def read_card(line, cells, heights):
    """Returns a card, which needs a name, and known marks below the heights. It may not be legal."""
    try:
        return highjump._read_card(line, cells, heights)
    except highjump.SheetError as error:
        raise BadSheet(error.line, error.message) from error


def results(cards):
    """Returns each card with its old number and its old place."""
    return [
        OldResult(card.line, card.name, _marks(card), highjump.score(card), place)
        for card, place in zip(cards, highjump.places(cards))
    ]


def _marks(card):
    return [Mark(Decimal(height).scaleb(-2), OUTCOMES[symbol]) for height, symbol in card.marks]
