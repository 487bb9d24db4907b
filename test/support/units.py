"""Writes and reads numbers as the program does."""
from decimal import Decimal


def mm(distance):
    return str(Decimal(distance) / 10)


def whole(text, places):
    number = Decimal(text).scaleb(places)
    assert number == int(number), text
    return int(number)


def tenths(text):
    return whole(text, 1)


def cents(text):
    return whole(text, 2)


def counted(text):
    return int(text.replace(",", ""))
