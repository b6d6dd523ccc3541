"""Reads a sheet for sheet_reader.stet, and checks how it's written, in the order that `read` shows.

The old module's rules are the calls to `old_module`. Those in this file are ours, apart from three
that are marked as copied from `highjump.read_cards`. We can't call that function, since it takes a
whole sheet at once. It would refuse a jump-off's columns, it can't tell `Dee` from `Dee,`, and our
checks have to come between its steps.
"""

import csv
import io
import re
from decimal import Decimal

import old_module
from stet import Attempt, BadSheet, RawSheet, Round

ATTEMPTS = {"o": Attempt.cleared, "x": Attempt.failed, "r": Attempt.declined}


def read(sheet, invisibles):
    rows = _read_rows(sheet, invisibles)
    if not rows:  # Copied from the old module.
        raise BadSheet(1, "the sheet is empty")

    # The first row has the names' heading, the heights, and then any rounds of a jump-off.
    (heading_line, headings, _), *card_rows = rows
    width = _width_before_jump_off(headings)
    _check_name_heading(heading_line, headings[0], invisibles)
    rounds = [Round(_read_bar(heading_line, heading), {}) for heading in headings[width:]]
    if rounds and width == 1:
        raise BadSheet(heading_line, "the first row needs the heights before the jump-off")
    heights = old_module.read_heights(heading_line, headings[:width])
    if not card_rows:  # Copied from the old module.
        raise BadSheet(heading_line, "there are no cards below the heights")

    cards = []
    for line, cells, has_comma in card_rows:
        if not has_comma:
            raise BadSheet(line, "the card needs a comma after the name, even if it has no marks")
        # With no jump-off the old module gets every cell, so that it refuses any past the last height.
        card = old_module.read_card(line, cells[:width] if rounds else cells, heights)
        _add_attempts(card, cells[width:], rounds)
        cards.append(card)
    return RawSheet(heading_line, old_module.results(cards), rounds)


def _read_rows(sheet, invisibles):
    """Returns each row that isn't blank, as its line, its cells and whether it has a comma.

    Copied from the old module: the sheet has to be strict CSV, the cells are trimmed, and blank ones
    at the end of a row are dropped. Noting the commas and dropping the strays are ours.
    """
    # After a space or an invisible character, CSV takes a row's opening quote for part of the cell.
    strays = re.compile(rf'[\s{"".join(set(invisibles))}]+(?=")')
    lines = list(io.StringIO(sheet.removeprefix("\ufeff"), newline=""))
    reader, rows = csv.reader(lines, strict=True), []

    # The reader takes a row's lines only when it's asked for that row. So `start` is always the first
    # line of one, and never a line that carries on a quoted cell.
    while (start := reader.line_num) < len(lines):
        if found := strays.match(lines[start]):
            lines[start] = lines[start][found.end() :]
        try:
            row = next(reader)
        except csv.Error as error:
            hint = ", and the row has no comma outside quotes" if _is_one_cell(lines[start:]) else ""
            raise BadSheet(start + 1, f"this isn't CSV: {error}{hint}") from error
        cells = [cell.strip() for cell in row]
        while cells and not cells[-1]:
            cells.pop()
        if cells:
            rows.append((start + 1, cells, len(row) > 1))
    return rows


def _is_one_cell(lines):
    """Says whether the first row, which isn't strict CSV, is all one cell, as `"Ada";o;o` is."""
    try:
        return len(next(csv.reader(lines))) == 1
    except csv.Error:  # A cell is too long to read even loosely, so there's no telling.
        return False


def _width_before_jump_off(headings):
    """Returns the number of columns that belong to the cards, including the names'."""
    return next((at for at, cell in enumerate(headings) if at and _is_round(cell)), len(headings))


def _is_round(heading):
    return heading[:2].lower() == "jo" and not heading[2:3].isalpha()


def _is_height(text):
    """Our headings write a height as the old module's do. A test keeps the two in step."""
    return bool(re.fullmatch(r"[0-9](\.[0-9]{1,2})?", text)) and Decimal(text) > 0


def _check_name_heading(line, cell, invisibles):
    """The old module skips the first cell, so a height there would move every mark up a height."""
    first = cell.translate(str.maketrans("", "", invisibles)).strip()
    if _is_height(first):
        raise BadSheet(
            line,
            f"the first column is for names, so {first} needs a heading before it, as in Athlete,{first}",
        )
    if ending := re.search(r"[0-9]\.[0-9]{1,2}\Z", first):
        raise BadSheet(
            line, f"the names' heading can't end like a height, so {ending[0]} may need a comma before it"
        )


def _read_bar(line, heading):
    match = re.fullmatch(r"jo\s+(.*)", heading, re.IGNORECASE)
    if not (match and _is_height(match[1])):
        raise BadSheet(
            line, f"each of the jump-off's columns needs a heading like JO 2.37, and not '{heading}'"
        )
    return Decimal(match[1])


def _add_attempts(card, cells, rounds):
    if len(cells) > len(rounds):
        raise BadSheet(card.line, "the card has marks past the jump-off's last round")
    for round_, cell in zip(rounds, cells):
        if cell.lower() in ATTEMPTS:
            round_.marks[card.name] = ATTEMPTS[cell.lower()]
        elif cell:
            raise BadSheet(card.line, f"a jump-off's mark is one o, x or r, and not '{cell}'")
