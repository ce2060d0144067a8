// The pseudo-random signs that sender and receiver have to agree on. Each word has a bit for each
// column of a block.

import splitmix
import ./packet { Header }

pub type Signs { seed: u64 }

pub fn Signs.new(header: Header) -> Signs { Signs { seed: header.seed() } }

// Which of a row's samples are negated before the transform.
pub fn Signs.for_samples(self, row: u8, block: Size) -> u64 { @word(block, 8 + u16(row)) }

// Each column has a random number, its twist, and deals the coefficient in row `r xor twist` to the
// packet for row r. Without that, a lost packet's error would stay in the columns where the samples
// are large.
//
// Moving a transform's outputs by an xor is the same as negating some of its inputs, which is
// faster. This returns the columns in which `row` is negated, before the columns are transformed.
pub fn Signs.for_dealing(self, row: u8, block: Size) -> u64 {
  claim never panics
  claim terminates

  var signs = u64(0), bits_left = row
  while bits_left != 0 {
    decreases bits_left

    signs ^= @word(block, u16(bits_left.trailing_zeros()))
    bits_left &= bits_left - 1
  }

  signs
}

// A block takes 264 outputs of SplitMix64: one for each bit of the twists, and one for each row.
fn Signs.word(self, block: Size, index: u16) -> u64 {
  splitmix.mix(@seed +% (u64(block) *% 264 +% u64(index) +% 1) *% splitmix.increment)
}
