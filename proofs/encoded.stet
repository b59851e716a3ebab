// Why a decoder could play an encoded call without restarting.

part of encoded

// Restarting at a header changes nothing in a call that the encoder wrote.
pub proof fn restarting_changes_nothing(encoded: Encoded, at: Int) {
  require 0 <= at < encoded.reconstructed.size

  spec page = page_of(encoded.blocks, at / 496)

  claim has_possible_header(page)
    and played_through(encoded.blocks, at + 1) == state_at(page, at % 496 + 1)
  claim played_through(encoded.blocks, at + 1).latest == encoded.reconstructed[at]

  if at > 0 { restarting_changes_nothing(encoded, at - 1) }

  prove played_through(encoded.blocks, at) == state_at(page, at % 496)
}
