"""Makes the levels that the scripts check and time."""
from dataclasses import dataclass


def with_locks(rows, rng, keys, doors):
    """Turns that many tiles of air into keys, and that many into doors, of each letter."""
    tiles = list("\n".join(rows))
    letters = list("abcd" * keys + "ABCD" * doors)
    while letters:
        at = rng.randrange(len(tiles))
        if tiles[at] == ".":
            tiles[at] = letters.pop()
    return "".join(tiles).splitlines()


def with_optional_keys(rows):
    """Moves the start to a new passage below the level, from which any of the keys can be taken."""
    width = len(rows[0])
    passage = ["=#a#b#c#d", "........S"]
    return [*rows[:-1], rows[-1].replace("S", "."), *[row.ljust(width, "#") for row in passage]]


def winding_up_and_down(width, height):
    """The only route climbs and drops through the whole height, every four columns."""
    last = height - 1
    shafts = [
        ("=" if row % 2 else ".") + ("." if row == 0 else "#") + "." + ("." if row == last else "#")
        for row in range(height)
    ]
    rows = [row * (width // 4) for row in shafts]
    rows[-1] = "S" + rows[-1][1:-1] + "E"
    return rows


def winding_from_side_to_side(width, floors):
    """The only route crosses the whole width on each floor, over a hurdle every four columns."""
    ceiling = "#" * (width - 1) + "="
    rows = []
    for floor in range(floors):
        rows += [ceiling[::-1] if floor % 2 else ceiling, "." * width, "..#." * (width // 4)]
    rows[1] = rows[1][:-1] + "E"
    rows[-1] = "S" + rows[-1][1:]
    return rows


@dataclass(frozen=True)
class Towers:
    """Winding towers are the slowest kind of level to flood.

    A hall has four keys, which the player may take or leave. In each of the towers that follow,
    they climb a ladder of platforms, and wind down through stories of hurdles. The level passes if
    a jump is as high as a hurdle, and as a step of the ladder."""

    room: int = 97  # This is a story's width.
    hurdle: int = 1  # This is a hurdle's height.
    headroom: int = 1  # This many rows of air are above a hurdle.
    gap: int = 1  # This many columns of air are between two hurdles.
    step: int = 1  # The ladder's platforms are this many rows apart.
    shaft: int = 0  # This many columns of air are beside the ladder.
    floor: str = "#"
    has_stairs: bool = False  # Stairs under an open sky take the place of the ladder.

    @staticmethod
    def drawn(rng, jump):
        def up_to(limit):
            """Small numbers are likelier."""
            return round(limit ** rng.random())

        return Towers(
            room=2 + up_to(600),
            hurdle=rng.choice([1, up_to(jump), jump]),
            headroom=rng.choice([1, 1, up_to(64)]),
            gap=rng.choice([1, 1, up_to(8)]),
            step=rng.choice([1, up_to(jump)]),
            shaft=rng.choice([0, up_to(8)]),
            floor=rng.choice("#="),
            has_stairs=rng.random() < 0.3,
        )

    def tower_row(self, row, height):
        story_height = self.headroom + self.hurdle + 1
        story, depth = divmod(row, story_height)
        if depth < self.headroom or story == (height - 1) // story_height:
            room = "." * self.room
        elif depth < story_height - 1:
            room = (("." * self.gap + "#") * self.room)[: self.room - 1] + "."
        else:
            floor = self.floor * (self.room - 1)
            room = "." + floor if story % 2 else floor + "."
        ladder = "=" if row > 0 and (row - 1) % self.step == 0 else "."
        if self.has_stairs:
            tops = reversed(range(1, height, self.step))
            ladder = "." + "".join(".#"[row >= top] for top in tops)
        shaft = ".="[row == 1] * self.shaft
        return ladder + shaft + "#."[row == 0] + room + "#."[row == height - 1]

    def text(self, width=8011, height=197):
        hall = {height - 2: "..a.b.c.d.", height - 1: "S........."}
        rows = []
        for row in range(height):
            tower, is_last = self.tower_row(row, height), row == height - 1
            tiles = hall.get(row, "#" * 10) + tower * ((width - 11) // len(tower))
            rows.append(tiles.ljust(width - 1, "#."[is_last]) + "#E"[is_last])
        return "\n".join(rows) + "\n\n"
