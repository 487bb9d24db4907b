"""Counts what the random jobs have tried, so that they can't all become easy ones unnoticed."""

NO_BOARDS, WHOLE, CUT = "no boards", "left whole", "cut in two"


def outcome(pieces):
    return {1: WHOLE, 2: CUT}[len(pieces)]


def expect_seen(seen, situations, at_least=5):
    """`seen` is a Counter of the situations' names."""
    for name in situations:
        assert seen[name] >= at_least, f"expected '{name}' at least {at_least} times: {seen}"
