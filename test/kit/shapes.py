"""Shapes of map. Each takes the number of villages, and returns the two ends of each link.

The villages are V0, V1 and so on, and the exchanges X0, X1 and so on. A link's second end is always
a village. If a shape has just one link to an exchange, that link comes last.
"""
import random

GRID_WIDTH = 200


def with_one_feed(pairs, fed_at=0):
    return [(f"V{a}", f"V{b}") for a, b in pairs] + [("X0", f"V{fed_at}")]


def chain(count):
    return with_one_feed((v - 1, v) for v in range(1, count))


def ring(count):
    return with_one_feed((v, (v + 1) % count) for v in range(count))


def hub(count):
    """The first village feeds all the others."""
    return with_one_feed((0, v) for v in range(1, count))


def wheel(count):
    """A chain whose villages are each also linked to the first."""
    return with_one_feed((other, v) for v in range(1, count) for other in (0, v - 1))


def tangle(count):
    """Each village is linked to two earlier ones, at random."""
    rng = random.Random(2)
    return with_one_feed((rng.randrange(v), v) for v in range(1, count) for _ in range(2))


def grid(count, fed_at):
    across = [(v - 1, v) for v in range(count) if v % GRID_WIDTH]
    return with_one_feed(across + [(v - GRID_WIDTH, v) for v in range(GRID_WIDTH, count)], fed_at)


def grid_from_corner(count):
    return grid(count, fed_at=0)


def grid_from_middle(count):
    return grid(count, fed_at=count // 2 + GRID_WIDTH // 2)


def star(count):
    """Each village has its own link to the exchange."""
    return [("X0", f"V{v}") for v in range(count)]


def rings_of_ten(count):
    """Each ring starts and ends at an exchange, which serves a hundred villages."""
    along = [(f"V{v - 1}", f"V{v}") for v in range(count) if v % 10]
    return along + [(f"X{v // 100}", f"V{v}") for v in range(count) if v % 10 in (0, 9)]
