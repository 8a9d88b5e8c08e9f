// A codebook gives each byte a vector, and finds the byte whose vector is nearest to a block.
//
// Sound is as likely upside down, so a code's low seven bits choose an entry, and its top bit
// negates it. That halves the search, and gives each entry twice as much to learn from.

import math
import ./blocks { Block, block_size }
import ./vectors

pub const entry_count = 128

// The search scores this many entries at once, which is what AVX2's registers have room for.
const group_size = 64
const group_count = entry_count / group_size

pub type EntryIndex = Int where 0 <= it < entry_count
pub type Entries = [Block; entry_count]

// A group's entries side by side, with a row for each position in a block.
type Columns = [[F32; group_size]; block_size]

pub type Codebook {
  pub readonly entries: Entries,
  groups: [Columns; group_count],
  half_energies: [F32; entry_count],
}

pub fn Codebook.new(entries: Entries) -> Codebook {
  var groups = [[[F32(0); group_size]; block_size]; group_count]
  var half_energies = [F32(0); entry_count]
  for index, entry in entries {
    half_energies[index] = math.dot(entry, entry) / 2.0
    for i, value in entry { groups[index / group_size][i][index % group_size] = value }
  }

  Codebook { entries, groups, half_energies }
}

pub fn index_of(code: u8) -> EntryIndex { code % entry_count }

pub fn sign_of(code: u8) -> F32 {
  if code < entry_count { 1.0 } else { -1.0 }
}

// Adds a multiple of a code's vector to a sum.
pub inline fn Codebook.add_to(self, edit sum: Block, code: u8, factor: F32) {
  vectors.add_scaled(edit sum, @entries[index_of(code)], factor * sign_of(code))
}

// Returns the nearest code, and leaves in the target what that code misses.
pub inline fn Codebook.subtract_nearest(self, edit target: Block) -> u8 {
  code = @nearest(target)
  @add_to(edit target, code, -1.0)
  code
}

// Training and encoding spend nearly all of their time here. The squared distance to an entry is
// |target|² - 2 (target·entry - |entry|² / 2), so the nearest has the most in those parentheses.
pub simd fn Codebook.nearest(self, target: Block) -> u8 {
  var dots = [F32(0); entry_count]
  for group in 0..group_count {
    var sums = [F32(0); group_size]
    for i in 0..block_size {
      for k in 0..group_size { sums[k] = @groups[group][i][k].mul_add(target[i], sums[k]) }
    }

    for k in 0..group_size { dots[group * group_size + k] = sums[k] }
  }

  // Each score carries its entry's index in its lowest bits, so that a maximum finds both with no
  // branches. Two scores that agree to five digits may come out in either order.
  var highest = u32(0)
  for index in 0..entry_count {
    score = dots[index].abs() - @half_energies[index]
    highest = max(highest, (score.ordered_bits() & ~u32(entry_count - 1)) | u32(index))
  }

  best = highest % entry_count
  u8(if dots[best] < 0.0 { entry_count + best } else { best })
}
