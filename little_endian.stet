// Says how the numbers in a directory or a map are stored, for the claims.

must not panic

// The number in the four bytes from `at` on.
pub spec fn number_at(bytes: [u8], at: Int) -> Int {
  require 0 <= at, at + 4 <= bytes.size

  Int(bytes[at])
    + 0x100 * Int(bytes[at + 1])
    + 0x1_0000 * Int(bytes[at + 2])
    + 0x100_0000 * Int(bytes[at + 3])
}
