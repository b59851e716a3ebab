// Why each lane follows the plain decoder through its own block.

part of lanes

spec fn Lanes.state(self, k: Int) -> State {
  require 0 <= k < 32

  State { latest: @latest[k], earlier: @earlier[k], step: @step[k] }
}

spec fn Lanes.predictor(self, k: Int) -> Predictor {
  require 0 <= k < 32

  Predictor { latest: @on_latest[k], earlier: @on_earlier[k] }
}

// Whether a lane has played the first few codes of a block.
spec fn Lanes.is_at(self, k: Int, blocks: [u8], number: Int, played: Int) -> Bool {
  require 0 <= k < 32, 0 <= played <= 496

  if number < 0 or 256 * number + 256 > blocks.size { return false }
  page = page_of(blocks, number)
  has_possible_header(page)
    and @predictor(k) == predictors[page[2]]
    and @state(k) == state_at(page, played)
}

spec fn code_in(word: u16, place: Int) -> Code {
  if place == 0 {
    word % 16
  } else if place == 1 {
    word / 16 % 16
  } else if place == 2 {
    word / 256 % 16
  } else {
    word / 4096
  }
}

spec fn is_tile(words: Tile, blocks: [u8], sources: Places, tile: Int) -> Bool {
  0 <= tile < 16 and every k in 0..32 {
    sources[k] + 256 <= blocks.size and every j in 0..8 {
      words[j][k] == blocks.load_le16(sources[k] + 16 * tile + 2 * j)
    }
  }
}

proof fn tile_has_the_code(
  words: Tile,
  blocks: [u8],
  sources: Places,
  k: Int,
  number: Int,
  pair: Int,
  j: Int,
) {
  require 0 <= k < 32, 0 <= pair < 62, 0 <= j < 8, sources[k] == 256 * number
  require is_tile(words, blocks, sources, (4 + 2 * pair) / 8)

  claim code_in(words[(4 + 2 * pair + j / 4) % 8][k], j % 4)
    == code_at(page_of(blocks, number), 8 * pair + j)
}

proof fn lane_moves_on(
  before: Lanes,
  after: Lanes,
  k: Int,
  blocks: [u8],
  number: Int,
  played: Int,
) {
  require 0 <= k < 32, 0 <= played < 496, before.is_at(k, blocks, number, played)
  require after.predictor(k) == before.predictor(k)
  require after.state(k)
    == before.state(k).after(before.predictor(k), code_at(page_of(blocks, number), played))

  claim after.is_at(k, blocks, number, played + 1)
  claim after.latest[k] == heard_at(blocks, 496 * number + played)
}
