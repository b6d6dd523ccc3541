#!/usr/bin/env python3
"""Tests the organizers' module by itself, and pins the faults that the recount has to find."""

import sys
import unittest
from pathlib import Path

sys.dont_write_bytecode = True
sys.path.insert(0, str(Path(__file__).resolve().parent.parent / "legacy"))

from highjump import Card, SheetError, places, read_cards, score


def cards(*rows):
    return read_cards("\n".join(["Athlete,2.20,2.25,2.29", *rows]))


class Reading(unittest.TestCase):
    def test_marks_keep_their_heights_and_order(self):
        marks = [(220, "x"), (220, "-"), (229, "o"), (229, "r")]
        self.assertEqual(cards("Ada,x-,,or"), [Card(2, "Ada", marks)])

    def test_a_spreadsheet_export(self):
        text = '\ufeffName,2,2.1,,\r\n,,\r\n"Lee, Ada", XO ,\u2013,,\r\n'
        self.assertEqual(read_cards(text), [Card(3, "Lee, Ada", [(200, "x"), (200, "o"), (210, "-")])])

    def test_every_dash_is_a_pass(self):
        for dash in "-\u2013\u2014\u2212":
            self.assertEqual(cards(f"Ada,x{dash}")[0].marks, [(220, "x"), (220, "-")])

    def test_mistakes_name_their_line(self):
        for text, expected in [
            ("", "line 1: the sheet is empty"),
            ("A;2.20\nAda;o", "line 1: the first row needs the heights"),
            ("A,2.20", "line 1: there are no cards"),
            ("A,220\nAda,o", "line 1: '220' isn't a height"),
            ("A,0.00\nAda,o", "line 1: '0.00' isn't a height"),
            ("A,2.255\nAda,o", "line 1: '2.255' isn't a height"),
            ("A,2.2,2.20\nAda,o", "line 1: the bar has to rise"),
            ("A,2.25,2.20\nAda,o", "line 1: the bar has to rise"),
            ('"Athlete\nname",2.20\nAda,y', "line 3: 'y' isn't made of"),
            ("A,2.20\n\n,o", "line 3: the card has no name"),
            ("A,2.20\nAda,o,o", "line 2: the card has marks past"),
            ("A,2.20\nAda,x0", "line 2: 'x0' isn't made of"),
            ('A,2.20\n"Ada,o\nBea,o', "line 2: this isn't CSV"),
        ]:
            with self.subTest(text), self.assertRaisesRegex(SheetError, expected):
                read_cards(text)


class Ranking(unittest.TestCase):
    def test_the_packed_number(self):
        self.assertEqual([score(card) for card in cards("Ada,xo,xo,xxx", "Bea,xxx")], [225_7_9994, 0])

    def test_height_then_jumps_at_it_then_failures(self):
        field = cards("Ada,o,xo", "Bea,xxo,o", "Cai,xo,o", "Dee,xxx", "Eve,xxo,xxo,xxo")
        self.assertEqual(places(field), [4, 3, 2, None, 1])

    def test_failures_above_the_best_height_count(self):
        self.assertEqual(places(cards("Ada,o,o,xxx", "Bea,xo,o,r")), [2, 1])

    def test_equal_numbers_stay_in_sheet_order(self):
        self.assertEqual(places(cards("Bea,o,xxx", "Ada,o,xxx")), [1, 2])


unittest.main()
