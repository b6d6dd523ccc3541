"""The Python side of old_module.stet. It only converts types, so the old module runs as it is."""

from decimal import Decimal

import highjump
from stet import BadSheet, Mark, OldResult, Outcome

OUTCOMES = {
    highjump.CLEARED: Outcome.cleared,
    highjump.FAILED: Outcome.failed,
    highjump.PASSED: Outcome.passed,
    highjump.RETIRED: Outcome.retired,
}


def results(sheet):
    try:
        cards = highjump.read_cards(sheet)
    except highjump.SheetError as error:
        raise BadSheet(error.line, error.message) from error
    return [
        OldResult(card.line, card.name, _marks(card), highjump.score(card), place)
        for card, place in zip(cards, highjump.places(cards))
    ]


def _marks(card):
    return [Mark(Decimal(height).scaleb(-2), OUTCOMES[symbol]) for height, symbol in card.marks]
