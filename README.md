# ledges

Checks platform-game levels for gems that can't be reached and pits that can't be escaped.
