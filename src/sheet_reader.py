"""Reads a sheet for sheet_reader.stet, partly through the old module."""

import csv
import io
import re
from contextlib import suppress
from decimal import Decimal

import highjump
from stet import Attempt, BadSheet, Mark, OldResult, RawSheet, Outcome, Round

OUTCOMES = {
    highjump.CLEARED: Outcome.cleared,
    highjump.FAILED: Outcome.failed,
    highjump.PASSED: Outcome.passed,
    highjump.RETIRED: Outcome.retired,
}

ATTEMPTS = {
    highjump.CLEARED: Attempt.cleared,
    highjump.FAILED: Attempt.failed,
    highjump.RETIRED: Attempt.declined,
}


def read(sheet, invisibles):
    try:
        rows, commaless = _read_rows(sheet, invisibles)
        if not rows:
            raise highjump.SheetError(1, "the sheet is empty")
        (line, headings), *rows = rows
        _check_name_heading(line, headings[0], invisibles)
        cards, rounds = _read_cards(line, headings, rows, commaless)
    except highjump.SheetError as error:
        raise BadSheet(error.line, error.message) from error
    found = [
        OldResult(card.line, card.name, _marks(card), highjump.score(card), place)
        for card, place in zip(cards, highjump.places(cards))
    ]
    return RawSheet(line, found, rounds)


def _read_rows(sheet, invisibles):
    """Returns the old module's rows, and the lines that begin a row with no comma outside quotes.

    The old module can't tell `Dee` from `Dee,`, and after a space or an invisible character it takes
    a row's opening quote for part of the cell. So a first pass notes the commas, and drops those
    strays. A line that carries on a quoted cell isn't a new row, and is left alone.
    """
    strays = re.compile(rf'[\s{"".join(set(invisibles))}]+(?=")')
    lines = list(io.StringIO(sheet, newline=""))
    reader, commaless = csv.reader(lines), set()
    with suppress(csv.Error):  # The old module meets the same fault, and reports it.
        while (at := reader.line_num) < len(lines):
            if found := strays.match(lines[at]):
                lines[at] = lines[at][found.end() :]
            if len(next(reader)) == 1:
                commaless.add(at + 1)
    try:
        return highjump._read_rows("".join(lines)), commaless
    except highjump.SheetError as error:
        if error.line in commaless:  # A row such as "Ada";o;o isn't CSV at all.
            error.message += ", and the row has no comma outside quotes"
        raise


def _check_name_heading(line, cell, invisibles):
    """The old module skips the first cell, so a height there would move every mark up a height."""
    first = cell.translate(str.maketrans("", "", invisibles)).strip()
    if _height(first):
        raise highjump.SheetError(
            line,
            f"the first column is for names, so {first} needs a heading before it, as in Athlete,{first}",
        )
    if ending := re.search(r"[0-9]\.[0-9]{1,2}\Z", first):
        raise highjump.SheetError(
            line, f"the names' heading can't end like a height, so {ending[0]} may need a comma before it"
        )


def _height(cell):
    """Returns the height in centimetres, or None if the old module wouldn't take it for one."""
    try:
        return highjump._read_heights(1, ["Athlete", cell])[0]
    except highjump.SheetError:
        return None


def _is_round(heading):
    return heading[:2].lower() == "jo" and not heading[2:3].isalpha()


def _read_cards(line, headings, rows, commaless):
    """The old module reads the columns before the first JO heading, and the rest are the rounds."""
    width = next((at for at, cell in enumerate(headings) if at and _is_round(cell)), len(headings))
    rounds = [Round(_read_bar(line, heading), {}) for heading in headings[width:]]
    if rounds and width == 1:
        raise highjump.SheetError(line, "the first row needs the heights before the jump-off")
    heights = highjump._read_heights(line, headings[:width])
    if not rows:
        raise highjump.SheetError(line, "there are no cards below the heights")
    cards = []
    for card_line, cells in rows:
        if card_line in commaless:
            raise highjump.SheetError(
                card_line, "the card needs a comma after the name, even if it has no marks"
            )
        card = highjump._read_card(card_line, cells[:width] if rounds else cells, heights)
        _add_attempts(card, cells[width:], rounds)
        cards.append(card)
    return cards, rounds


def _read_bar(line, heading):
    match = re.fullmatch(r"jo\s+(.*)", heading, re.IGNORECASE)
    bar = match and _height(match[1])
    if not bar:
        raise highjump.SheetError(
            line, f"each of the jump-off's columns needs a heading like JO 2.37, and not '{heading}'"
        )
    return _metres(bar)


def _add_attempts(card, cells, rounds):
    if len(cells) > len(rounds):
        raise highjump.SheetError(card.line, "the card has marks past the jump-off's last round")
    for round_, cell in zip(rounds, cells):
        if cell.lower() in ATTEMPTS:
            round_.marks[card.name] = ATTEMPTS[cell.lower()]
        elif cell:
            raise highjump.SheetError(card.line, f"a jump-off's mark is one o, x or r, and not '{cell}'")


def _marks(card):
    return [Mark(_metres(height), OUTCOMES[symbol]) for height, symbol in card.marks]


def _metres(centimetres):
    return Decimal(centimetres).scaleb(-2)
