"""The plain search that large levels are compared with. It must share no code with the program."""


def search(starts, neighbors):
    seen, waiting = set(starts), list(starts)
    while waiting:
        for found in neighbors(waiting.pop()):
            if found not in seen:
                seen.add(found)
                waiting.append(found)
    return seen


def plain_search(rows, jump):
    """Returns the unreachable gems and keys, and the trap tiles with what's held in their traps. It
    lists every move, a tile at a time, and follows that list backward from the exits. A player is a
    row, a column, the rows left of a jump, and the letters of their keys."""

    def tile(row, column, keys):
        it = rows[row][column] if 0 <= row < len(rows) and 0 <= column < len(rows[0]) else "#"
        return "#" if it in "ABCD" and it.lower() not in keys else it

    def find(symbols):
        return {(r, c) for r, text in enumerate(rows) for c, it in enumerate(text) if it in symbols}

    def enter(row, column, lift, keys):
        it = tile(row, column, keys)
        if it in "abcd":
            keys = "".join(sorted({it, *keys}))
        return [] if it == "#" else [(row, column, lift, keys)]

    def drift(players):
        places = [(r, c + by, *rest) for r, c, *rest in players for by in (-1, 0, 1)]
        return [player for place in places for player in enter(*place)]

    def is_standing(row, column, lift, keys):
        return lift == 0 and tile(row + 1, column, keys) in "#="

    sources = {}

    def moves(player):
        row, column, lift, keys = player
        if lift > 0:
            found = [(row, column, 0, keys), *drift(enter(row - 1, column, lift - 1, keys))]
        elif is_standing(*player):
            found = [(row, column, jump, keys), *drift([player])]
        else:
            found = drift(enter(row + 1, column, 0, keys))
        for move in found:
            sources.setdefault(move, []).append(player)
        return found

    reached = search([(*start, 0, "") for start in find("S")], moves)
    at_exits = [player for player in reached if rows[player[0]][player[1]] == "E"]
    escapes = search(at_exits, lambda player: sources.get(player, []))
    stuck = {}
    for player in reached - escapes:
        if is_standing(*player):
            stuck.setdefault(player[:2], []).append(player[3])

    def trap_tiles_beside(place):
        return {(place[0], place[1] - 1), (place[0], place[1] + 1)} & stuck.keys()

    traps = {}
    for place in stuck:
        if place not in traps:
            trap = search([place], trap_tiles_beside)
            held = min((keys for it in trap for keys in stuck[it]), key=lambda it: (len(it), it))
            traps.update(dict.fromkeys(trap, held))
    return find("*abcd") - {player[:2] for player in reached}, traps
