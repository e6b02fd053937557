// Writes numbers several digits at a time. Each may write past its end, but never before its start.

// The digits of each number below 10,000, with the first in the low byte.
const four_digits: List<u32> = List.filled_by(10_000, n => word_of(n))

fn word_of(n: Int) -> u32 {
  u32(0x3030_3030 + n / 1000 + n / 100 % 10 * 0x100 + n / 10 % 10 * 0x1_0000 + n % 10 * 0x100_0000)
}

pub spec fn padded(n: Int) -> [u8] {
  claim result.size == 4

  [digit(n / 1000), digit(n / 100), digit(n / 10), digit(n)]
}

spec fn digit(n: Int) -> u8 { u8('0' + n.floor_mod(10)) }

// Writes four bytes: the four digits of `number`, less the first `shift / 8`.
pub inline fn put_digits(edit out: [u8], at: Int, number: Int, shift: Int) {
  proved require 0 <= number < 10_000 and shift is 0 | 8 | 16 | 24
  claim out[..at] == (old out)[..at]
  claim appears_at(out, padded(number)[shift / 8..], at)

  prove four_digits[number] == word_of(number)
  out.store_le32(at, four_digits[number] >> shift)
}

// Writes a number, and up to three bytes more. Returns where the number ends.
pub fn put_decimal(edit out: [u8], at: Int, number: u64) -> Int {
  claim 0 <= at < result <= out.size and out[..result] == (old out)[..at] + decimal(number)

  proof decimal_by_fours(number)
  if number < 10_000 {
    zeros = leading_zeros(number)
    put_digits(edit out, at, Int(number), 8 * zeros)
    return at + 4 - zeros
  }

  end = put_decimal(edit out, at, number / 10_000)
  put_digits(edit out, end, Int(number % 10_000), 0)
  end + 4
}

pub proof fn decimal_by_fours(n: Int) {
  require n >= 0
  claim decimal(n)
    == if n < 10_000 {
      padded(n)[Int(n < 1000) + Int(n < 100) + Int(n < 10)..]
    } else {
      decimal(n / 10_000) + padded(n % 10_000)
    }
}

type Zeros = Int where 0 <= it <= 3

// How many zeros would pad a number to four digits.
pub fn leading_zeros(number: u64) -> Zeros {
  Int(number < 1000) + Int(number < 100) + Int(number < 10)
}

// Returns eight hex digits, with the first in the top byte.
inline fn hex_digits(number: u32) -> u64 {
  claim every k in 0..8 { byte_of(result, k) == hex_digit(nibble(number, k)) } by bits

  var spread = (u64(number) | u64(number) << 16) & 0x0000_ffff_0000_ffff
  spread = (spread | spread <<% 8) & 0x00ff_00ff_00ff_00ff
  spread = (spread | spread <<% 4) & 0x0f0f_0f0f_0f0f_0f0f
  letters = ((spread + 0x0606_0606_0606_0606) >> 4) & 0x0101_0101_0101_0101
  spread + 0x3030_3030_3030_3030 + letters * 39
}

inline fn put_eight(edit out: [u8], at: Int, number: u32) {
  claim 0 <= at <= out.size - 8 and out[..at] == (old out)[..at]
  claim every i in at..at + 8 { out[i] == hex_digit(nibble(number, 7 - (i - at))) }

  out.store_be64(at, hex_digits(number))
}

// Writes a number, and up to fifteen bytes more. Returns where the number ends.
pub inline fn put_hex(edit out: [u8], at: Int, number: u64) -> Int {
  claim 0 <= at < result <= out.size and result <= at + 16
  claim out[..result] == (old out)[..at] + hex(number)

  zeros = (number | 1).leading_zeros() / 4
  shifted = number <<% (4 * zeros)
  put_eight(edit out, at, u32(shifted >> 32))
  if zeros < 8 { put_eight(edit out, at + 8, u32.wrap(shifted)) }
  prove every k in 0..16 - zeros { out[at + k] == hex_digit(nibble(shifted, 15 - k)) } by {
    halves(shifted, k)
  }

  prove every k in 0..16 - zeros { hex(number)[k] == hex_digit(nibble(shifted, 15 - k)) } by {
    shifts_by_nibbles(number, zeros, k)
  }

  at + 16 - zeros
}

pub fn add_hex(edit out: List<u8>, number: u64) {
  claim out == old out + hex(number)

  text = number.hex(1)
  proof size_in_hex(number, text, (number | 1).leading_zeros() / 4)
  out.extend(text)
}

// In lower case, with no leading zeros. `add_hex` shows that this is what std writes.
pub spec fn hex(number: u64) -> [u8] {
  opaque

  claim result.size == 16 - (number | 1).leading_zeros() / 4
  claim every k, byte in result { byte == hex_digit(nibble(number, result.size - 1 - k)) }

  size = 16 - (number | 1).leading_zeros() / 4
  range_list(0, size).map(k => u8(hex_digit(nibble(number, size - 1 - k))))
}

spec fn hex_digit(n: Int) -> Int {
  if n < 10 { '0' + n } else { 'a' + n - 10 }
}

spec fn nibble(number: u64, place: Int) -> Int { (number >> (4 * place.clamp(0, 15))) & 15 }

spec fn byte_of(number: u64, place: Int) -> Int { (number >> (8 * place.clamp(0, 7))) & 255 }

proof fn halves(number: u64, k: Int) {
  require 0 <= k < 16
  claim nibble(number, 15 - k)
    == if k < 8 { nibble(number >> 32, 7 - k) } else { nibble(u32.wrap(number), 15 - k) } by bits
}

proof fn shifts_by_nibbles(number: u64, zeros: Int, k: Int) {
  require 0 <= zeros < 16, 0 <= k < 16 - zeros
  claim nibble(number <<% (4 * zeros), 15 - k) == nibble(number, 15 - zeros - k) by bits
}

proof fn size_in_hex(number: u64, text: [u8], zeros: Int) {
  require zeros == (number | 1).leading_zeros() / 4, 1 <= text.size <= 16
  require value_of_digits(text, 16) == number, every c in text { digit_of(c) < 16 }
  require text.size == 1 or number >= 1 << (4 * (text.size - 1))
  claim text.size == 16 - zeros

  hex_is_small(text)
  zeros_by_size(number, text.size)
}

proof fn zeros_by_size(number: u64, size: Int) {
  require 1 <= size <= 16, number < 1 << (4 * size), size == 1 or number >= 1 << (4 * (size - 1))
  claim (number | 1).leading_zeros() / 4 == 16 - size
}

proof fn hex_is_small(text: [u8]) {
  require every c in text { digit_of(c) < 16 }
  claim value_of_digits(text, 16) < 1 << (4 * text.size)
}
