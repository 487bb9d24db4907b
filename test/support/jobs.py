"""A job for the program, and what the rules say about one."""
from collections import namedtuple

# A log is a list of (position, counterclockwise corners). `lengths` are the stock lengths, if any.
Job = namedtuple(
    "Job", "log prices kerf step full_length lengths trim cut_at", defaults=(15, False, (), 0, None)
)
Price = namedtuple("Price", "thickness width min_length per_meter")


def sections_to_fit(log, start, end):
    """The sections along a piece, and the one beyond each end that falls between two."""
    first = max(position for position, _ in log if position <= start)
    last = min(position for position, _ in log if position >= end)
    return [(position, corners) for position, corners in log if first <= position <= last]


def outlines_to_fit(log, start, end):
    return [corners for _, corners in sections_to_fit(log, start, end)]


def board_values(prices, length):
    """What a board of this length is worth, by its thickness and width."""
    values = {}
    for price in prices:
        if price.min_length <= length:
            size = (price.thickness, price.width)
            values[size] = max(values.get(size, 0), price.per_meter * length // 10_000)
    return values


def cut_positions(job):
    """Where the first piece may end, so that both pieces have some length."""
    return range(job.log[0][0] + 1, job.log[-1][0] - job.kerf)
