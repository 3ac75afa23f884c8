# Reviews

## 2027-01-06, at fda351a
No bug was found.

### What was tried
- **Answers.** About 15,000 runs on 4,500 random levels matched a checker written for this review,
  in every byte and in the exit code. They mixed keys and doors, widths around the edges of words
  and blocks, jumps from 1 to 64, each `--map`, CR LF, and 1 to 8 cores. `--only` and `--columns`
  went from their smallest values to far past the level's edge. The 16 given cases pass.
- **Reading.** About 4,000 long files gave the same output whether named, piped or redirected. They
  had comments as wide as their rows, stray bytes and cut endings. Links, named pipes, odd file
  names, 5,000 files at once, a two-minute pause in the input or output, a full disk and the
  program's own output as its input were all handled or refused. All 21 bad ranges were refused.
- **Files that change.** A named file that's cut, replaced, moved or removed during a run is refused.
- **Made-up levels.** All 12,000 with `--flaws 0` passed. Another 12,000 with `--flaws 100`, and the
  extreme seeds, caused no panic.
- **Speed.** 36 winding levels or mazes of 8,000 by 200 took at most 1.5 s on four cores. With all
  four letters, they took up to 4 s with a jump of 3, and 16 s with a jump of 64. A level 20 million
  tiles wide, one a million tall, and 500,000 tiny ones each took under 5 s.

### For the owner to decide
NOTES.md gives each of these as a rule, so they aren't counted as bugs.
1. **Should an exit that can't be reached be reported?** `SE#E` is `ok`, and its map draws both exits
   alike. A designer who walls off a second exit by mistake isn't told.
2. **Should `--only` fail a level for problems that it doesn't show?** `check --only 1-10
   levels/keep.txt` says `FAILED: 46 x 13, columns 1-10, 1 of 1 gem reachable, 0 traps`, and exits
   with 1. That's the safe answer, but the output gives no reason. It's the open question in NOTES.md.
3. **Must every change to a redirected file be seen?** It isn't if standard input was partly read
   before, or is open for writing too. A long file ended with the rows `SE.`, `###` and `*##`, which
   wall a gem in. Its last row was cut off during the run, which then exited with 0.

The gaps that the owner settled in the ticket "Keys and doors" behave as NOTES.md says. For example,
that same level is `ok` if its last row is missing or commented out.
