import sim

test "cores get their own pieces' lines, in whatever order they count them" {
  // The pieces are from two files, the first with three and the second with two.
  pieces = [(0, 5, true), (1, 0, false), (2, 7, false), (3, 100, true), (4, 1, false)]
  simulate(only: [], () => {
    with LineCounts = Ledger.new() {
      found = tasks.map(pieces, ((piece, lines, is_first)) => {
        _ = tasks.sleep(Duration.from_ms(Sim.below(3)))
        LineCounts.record(piece, lines, is_first)
        wait_for_lines_before(piece, is_first)
      })

      expect found == [some(0), some(5), some(5), some(0), some(100)]
    }
  })
}
