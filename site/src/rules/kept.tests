import ./helpers { break_shift, kept_of }

test "a kept shift has each stoppage's time, its break and its exact cases" {
  kept = kept_of(break_shift)
  expect kept.losses.map(it => (it.lost, it.on_break, it.output))
    == [(600, 0, 300 * 3600), (180, 900, 90 * 3600)]
  expect (kept.downtime(), kept.length) == (28 * 60, 8 * 3600)
  expect json.decode_saved<Kept>(json.encode(kept)) == kept
}
