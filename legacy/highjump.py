"""The organizers' older results module: reads attempt cards, and ranks them by one packed number.

A sheet is CSV. Its first row has the bar's heights in metres, and each other row is a card:

    Athlete,2.20,2.25,2.29
    Ada,o,xo,xxx
    Bea,-,x-,or

The ranking is kept as the organizers used it, faults included, since it's what the recount is
compared with: every failure on a card counts, and equal numbers stay in the order of the sheet.
"""

import csv
import io
import re
from dataclasses import dataclass

CLEARED, FAILED, PASSED, RETIRED = "o", "x", "-", "r"

# Published results also write a pass as an en dash, an em dash or a minus sign.
DASHES = str.maketrans("\u2013\u2014\u2212", PASSED * 3)


class SheetError(Exception):
    def __init__(self, line, message):
        super().__init__(f"line {line}: {message}")
        self.line = line
        self.message = message


@dataclass
class Card:
    line: int
    name: str
    marks: list  # (height in centimetres, symbol), in the order that they were made


def read_cards(text):
    """Returns a sheet's cards. It checks how they're written, but not that they're legal."""
    rows = _read_rows(text)
    if not rows:
        raise SheetError(1, "the sheet is empty")
    heights = _read_heights(*rows[0])
    if len(rows) == 1:
        raise SheetError(rows[0][0], "there are no cards below the heights")
    return [_read_card(line, cells, heights) for line, cells in rows[1:]]


def _read_rows(text):
    """Returns each row that isn't blank, with its line number, and without its trailing blanks."""
    reader = csv.reader(io.StringIO(text.removeprefix("\ufeff"), newline=""), strict=True)
    rows, line = [], 1
    try:
        for row in reader:
            cells = [cell.strip() for cell in row]
            while cells and not cells[-1]:
                cells.pop()
            if cells:
                rows.append((line, cells))
            line = reader.line_num + 1
    except csv.Error as error:
        raise SheetError(line, f"this isn't CSV: {error}") from error
    return rows


def _read_heights(line, cells):
    heights = []
    for cell in cells[1:]:
        # A spreadsheet saves 2.30 as 2.3, and 2.00 as 2.
        match = re.fullmatch(r"([0-9])(?:\.([0-9]{1,2}))?", cell)
        height = int(match[1] + (match[2] or "").ljust(2, "0")) if match else 0
        if height == 0:
            raise SheetError(line, f"'{cell}' isn't a height in metres, such as 2.25")
        if heights and height <= heights[-1]:
            raise SheetError(line, f"the bar has to rise, but {cell} is no higher than the height before")
        heights.append(height)
    if not heights:
        raise SheetError(line, "the first row needs the heights, as in Athlete,2.20,2.25")
    return heights


def _read_card(line, cells, heights):
    name, *columns = cells
    if not name:
        raise SheetError(line, "the card has no name")
    if len(columns) > len(heights):
        raise SheetError(line, "the card has marks past the last height")
    marks = []
    for height, cell in zip(heights, columns):
        symbols = cell.lower().translate(DASHES)
        if not set(symbols) <= {CLEARED, FAILED, PASSED, RETIRED}:
            raise SheetError(line, f"'{cell}' isn't made of the marks o, x, - and r")
        marks.extend((height, symbol) for symbol in symbols)
    return Card(line, name, marks)


def score(card):
    """Packs a result into the digits HHHJFFFF, so that a larger number is a better result.

    HHH is the best height in centimetres, J is 9 less the jumps taken at it, and FFFF is 9999 less
    every failure on the card. A card with no clearance scores 0.
    """
    best = max((height for height, symbol in card.marks if symbol == CLEARED), default=0)
    if best == 0:
        return 0
    jumps = 1 + card.marks.count((best, FAILED))
    failures = sum(symbol == FAILED for _, symbol in card.marks)
    return best * 100_000 + (9 - jumps) * 10_000 + (9999 - failures)


def places(cards):
    """Returns each card's place, or None if it has no clearance. No two cards get the same place."""
    scores = [score(card) for card in cards]
    order = sorted((at for at in range(len(cards)) if scores[at]), key=lambda at: -scores[at])
    place_of = {at: place for place, at in enumerate(order, start=1)}
    return [place_of.get(at) for at in range(len(cards))]
