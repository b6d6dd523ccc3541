"""The Python side of old_module.stet. The old module runs as it is, faults included."""

import csv
import io
import re
from contextlib import suppress
from decimal import Decimal

import highjump
from stet import Attempt, BadSheet, Mark, OldResult, OldSheet, Outcome, Round

OUTCOMES = {
    highjump.CLEARED: Outcome.cleared,
    highjump.FAILED: Outcome.failed,
    highjump.PASSED: Outcome.passed,
    highjump.RETIRED: Outcome.retired,
}

ATTEMPTS = {
    highjump.CLEARED: Attempt.cleared,
    highjump.FAILED: Attempt.failed,
    highjump.RETIRED: Attempt.declined,
}


def results(sheet, invisibles):
    sheet = _drop_strays(sheet, invisibles)
    try:
        rows = highjump._read_rows(sheet)
        if not rows:
            raise highjump.SheetError(1, "the sheet is empty")
        (line, headings), *rows = rows
        _check_name_heading(line, headings[0], invisibles)
        width = next((at for at, cell in enumerate(headings) if at and _is_round(cell)), None)
        if width is None:
            cards, rounds = highjump.read_cards(sheet), []
        else:
            cards, rounds = _read_with_jump_off(line, headings, rows, width)
    except highjump.SheetError as error:
        raise BadSheet(error.line, error.message) from error
    found = [
        OldResult(card.line, card.name, _marks(card), highjump.score(card), place)
        for card, place in zip(cards, highjump.places(cards))
    ]
    return OldSheet(line, found, rounds)


def _drop_strays(sheet, invisibles):
    """Drops the spaces and invisible characters before each row's opening quote.

    The old module would take that quote for part of the cell. A line that carries on a quoted cell
    isn't a new row, so the CSV reader says where each row begins.
    """
    strays = re.compile(rf'[\s{"".join(set(invisibles))}]+(?=")')
    lines = list(io.StringIO(sheet, newline=""))
    reader = csv.reader(lines)
    with suppress(csv.Error):  # The old module meets the same fault, and reports it.
        while (at := reader.line_num) < len(lines):
            if found := strays.match(lines[at]):
                lines[at] = lines[at][found.end() :]
            next(reader)
    return "".join(lines)


def _check_name_heading(line, cell, invisibles):
    """The old module skips the first cell, so a height there would move every mark up a height."""
    first = cell.translate(str.maketrans("", "", invisibles)).strip()
    if _height(first):
        raise highjump.SheetError(
            line,
            f"the first column is for names, so {first} needs a heading before it, as in Athlete,{first}",
        )


def _height(cell):
    """Returns the height in centimetres, or None if the old module wouldn't take it for one."""
    try:
        return highjump._read_heights(1, ["Athlete", cell])[0]
    except highjump.SheetError:
        return None


def _is_round(heading):
    return heading[:2].lower() == "jo" and not heading[2:3].isalpha()


def _read_with_jump_off(line, headings, rows, width):
    """The old module reads the first `width` columns, and the rest are the jump-off's rounds."""
    rounds = [Round(_read_bar(line, heading), {}) for heading in headings[width:]]
    if width == 1:
        raise highjump.SheetError(line, "the first row needs the heights before the jump-off")
    heights = highjump._read_heights(line, headings[:width])
    if not rows:
        raise highjump.SheetError(line, "there are no cards below the heights")
    cards = []
    for card_line, cells in rows:
        card = highjump._read_card(card_line, cells[:width], heights)
        _add_attempts(card, cells[width:], rounds)
        cards.append(card)
    return cards, rounds


def _read_bar(line, heading):
    match = re.fullmatch(r"jo\s+(.*)", heading, re.IGNORECASE)
    bar = match and _height(match[1])
    if not bar:
        raise highjump.SheetError(
            line, f"each of the jump-off's columns needs a heading like JO 2.37, and not '{heading}'"
        )
    return _metres(bar)


def _add_attempts(card, cells, rounds):
    if len(cells) > len(rounds):
        raise highjump.SheetError(card.line, "the card has marks past the jump-off's last round")
    for round_, cell in zip(rounds, cells):
        if cell.lower() in ATTEMPTS:
            round_.marks[card.name] = ATTEMPTS[cell.lower()]
        elif cell:
            raise highjump.SheetError(card.line, f"a jump-off's mark is one o, x or r, and not '{cell}'")


def _marks(card):
    return [Mark(_metres(height), OUTCOMES[symbol]) for height, symbol in card.marks]


def _metres(centimetres):
    return Decimal(centimetres).scaleb(-2)
