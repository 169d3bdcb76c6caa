// This has no tests, only what they share: known forms, ways to make and read lists, and random
// rows. The plain versions that they compare with are in modular/plain.tests.

import onepass { Ref, Stack }
import random

pub const large_prime = 1_000_000_007

pub const e4 = [
  1, 240, 2160, 6720, 17_520, 30_240, 60_480, 82_560, 140_400, 181_680, 272_160, 319_680, 490_560,
]

pub const e6 = [
  1, -504, -16_632, -122_976, -532_728, -1_575_504, -4_058_208, -8_471_232, -17_047_800,
  -29_883_672, -51_991_632, -81_170_208, -129_985_632,
]

pub const delta = [
  0, 1, -24, 252, -1472, 4830, -6048, -16_744, 84_480, -113_643, -115_920, 534_612, -370_944,
]

pub fn residues(numbers: [Int], prime: Int = large_prime) -> List<Int> {
  numbers.map(number => number.floor_mod(prime))
}

pub fn series_list(edit stack: Stack, rows: [List<Int>]) -> Ref {
  stack.list(rows.map(row => stack.series(row)))
}

pub fn items(stack: Stack, list: Ref) -> List<Ref> {
  List.filled_by(stack.size(list), index => stack.item(list, index))
}

pub fn series_in(stack: Stack, list: Ref) -> List<List<Int>> {
  items(stack, list).map(series => copy stack.coefficients(series))
}

pub fn numbers_in(stack: Stack, list: Ref) -> List<Int> {
  items(stack, list).map(number => stack.value(number))
}

pub fn matrix_in(stack: Stack, matrix: Ref) -> List<List<Int>> {
  items(stack, matrix).map(row => numbers_in(stack, row))
}

// Zeros and ones are common, so that rows often start late, or are already in echelon form.
pub fn any_row(edit rng: random.Rng, size: Size, prime: Int) -> List<Int> {
  zeros = if rng.below(2) == 0 { 0 } else { rng.below(size + 1) }
  List.filled_by(size, at => {
    if at < zeros { 0 } else { [0, 1, prime - 1, rng.below(prime)][rng.below(4)] }
  })
}
