// Why joining runs gives each word the step that the plain decoder reaches it at.

part of keys

spec fn are_codes_of(codes: Codes, block: [u8]) -> Bool {
  require block.size == 256

  every j in 0..8 {
    every k in 2..64 { codes[j][k] == code_at(block, 8 * (k - 2) + j) }
  }
}

// The plain decoder's step at a word's code j. In the header, it's the block's first step.
spec fn step_at(block: [u8], word: Int, j: Int) -> Int {
  require block.size == 256, has_possible_header(block), 8 * word + j <= 512

  state_at(block, max(8 * (word - 2) + j, 0)).step
}

// Where a word's first few codes take a step.
spec fn moved(step: Int, codes: Codes, word: Int, count: Int) -> Int {
  require 0 <= word < 64, 0 <= count <= 8

  if count == 0 { return step }
  min(max(moved(step, codes, word, count - 1) + moves[codes[count - 1][word]], 0), 103)
}

spec fn total_of(codes: Codes, word: Int, count: Int) -> Int {
  require 0 <= word < 64, 0 <= count <= 8

  claim -2 * count <= result <= 10 * count

  if count == 0 { return 0 }
  total_of(codes, word, count - 1) + moves[codes[count - 1][word]]
}

// Whether three numbers take one step to another. The total only matters while `low < high`, and
// the last line shows that it's too small to saturate until then.
spec fn is_run(from: Int, to: Int, total: Int, low: Int, high: Int) -> Bool {
  0 <= low <= high <= 103
    and to == min(max(from + total, low), high)
    and (low == high or (total <= low and high <= 103 + total))
}

// Whether a lane has the run of this many words that ends with its own. One that reaches back to
// the header can only end at one step.
spec fn Runs.covers(self, block: [u8], k: Int, length: Int) -> Bool {
  require block.size == 256, has_possible_header(block), 0 <= k < 64, length >= 1

  from = step_at(block, k + 1 - length, 0)
  is_run(from, step_at(block, k + 1, 0), @total[k], @low[k], @high[k])
    and (k > length or @low[k] == @high[k])
}

spec fn Runs.is_join_of(self, runs: Runs, k: Int, before: Int) -> Bool {
  require 0 <= before <= k < 64

  @low[k] == min(max(runs.low[before] + runs.total[k], runs.low[k]), runs.high[k])
    and @high[k] == min(max(runs.high[before] + runs.total[k], runs.low[k]), runs.high[k])
    and @total[k] == min(max(runs.total[before] + runs.total[k], -128), 127)
}

proof fn word_is_a_run(block: [u8], codes: Codes, k: Int, count: Int) {
  require block.size == 256, has_possible_header(block), are_codes_of(codes, block)
  require 0 <= k < 64, 0 <= count <= 8

  spec from = step_at(block, k, 0)
  spec to = step_at(block, k, count)

  claim if k >= 2 {
    to == moved(from, codes, k, count)
      and is_run(
        from,
        to,
        total_of(codes, k, count),
        moved(0, codes, k, count),
        moved(103, codes, k, count),
      )
  }

  if count > 0 { word_is_a_run(block, codes, k, count - 1) }
}
