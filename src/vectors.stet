// A vector of 64 bytes, seen as numbers of three widths. Converting between them takes no
// instruction, since the bytes stay where they are.
//
// A group has a search for each byte. Wider numbers need more than one vector, and a search's
// number is then in the place that covers its byte. So lane 4k + q is item k of the Words
// for *quarter* q, and lane 2k + s is item k of the Halves for *side* s.
pub const lane_count = 64
pub const half_count = lane_count / 2
pub const word_count = lane_count / 4

pub type Bytes = [u8; lane_count]
pub type Halves = [u16; half_count]
pub type Words = [i32; word_count]

pub type Lane = Int where 0 <= it < lane_count
pub type Quarter = Int where 0 <= it < 4
pub type Word = Int where 0 <= it < word_count

pub inline fn halves_as_bytes(halves: Halves) -> Bytes {
  claim every k in 0..half_count { Int(result[2 * k]) + 256 * result[2 * k + 1] == halves[k] }

  var bytes = [u8(0); lane_count]
  for k in 0..lane_count { bytes[k] = u8.wrap(halves[k / 2] >> (8 * (k % 2))) }
  bytes
}

pub inline fn words_as_bytes(words: Words) -> Bytes {
  claim every lane in 0..lane_count { result[lane] == byte_at(words[lane / 4], lane % 4) }

  var bytes = [u8(0); lane_count]
  for k in 0..lane_count { bytes[k] = u8.wrap(words[k / 4] >> (8 * (k % 4))) }
  bytes
}

pub inline fn halves_as_words(halves: Halves) -> Words {
  claim every k in 0..word_count {
    low_half(result[k]) == i16.wrap(halves[2 * k])
      and high_half(result[k]) == i16.wrap(halves[2 * k + 1])
  }

  var words = [i32(0); word_count]
  for k in 0..word_count {
    words[k] = i32(halves[2 * k]) | (i32(halves[2 * k + 1]) <<% 16)
  }

  words
}

pub inline fn words_as_halves(words: Words) -> Halves {
  claim every k in 0..word_count {
    i16.wrap(result[2 * k]) == low_half(words[k])
      and i16.wrap(result[2 * k + 1]) == high_half(words[k])
  }

  var halves = [u16(0); half_count]
  for k in 0..half_count { halves[k] = u16.wrap(words[k / 2] >> (16 * (k % 2))) }
  halves
}

pub inline fn bytes_as_words(bytes: Bytes) -> Words {
  claim every k in 0..word_count {
    every quarter in 0..4 { byte_at(result[k], quarter) == bytes[4 * k + quarter] }
  }

  var words = [i32(0); word_count]
  for k in 0..word_count {
    words[k] = i32(bytes[4 * k])
      | (i32(bytes[4 * k + 1]) << 8)
      | (i32(bytes[4 * k + 2]) << 16)
      | (i32(bytes[4 * k + 3]) <<% 24)
  }

  words
}

pub inline fn pack(low: i16, high: i16) -> i32 {
  claim low_half(result) == low, high_half(result) == high

  i32(u16.wrap(low)) | (i32(high) <<% 16)
}

// Adds packed pairs, with no carry from the low number to the high one.
pub inline fn add_halves(a: Words, b: Words) -> Words {
  claim every k in 0..word_count {
    low_half(result[k]) == low_half(a[k]) +% low_half(b[k])
      and high_half(result[k]) == high_half(a[k]) +% high_half(b[k])
  }

  var sums = words_as_halves(a)
  addends = words_as_halves(b)
  for k in 0..half_count { sums[k] +%= addends[k] }
  halves_as_words(sums)
}

// Takes two pairs of signed 16-bit numbers, multiplies low by low and high by high, and adds the
// products. That's one instruction for a whole vector, even with a further addition.
pub inline fn dot(a: i32, b: i32) -> i32 {
  claim result == i32.wrap(Int(low_half(a)) * low_half(b) + Int(high_half(a)) * high_half(b))

  i32(i16.wrap(a)) *% i32(i16.wrap(b)) +% (a >> 16) *% (b >> 16)
}

pub spec fn low_half(word: i32) -> i16 { i16.wrap(word) }

pub spec fn high_half(word: i32) -> i16 { i16(word >> 16) }

pub spec fn byte_at(word: i32, quarter: Quarter) -> u8 { u8.wrap(word >> (8 * quarter)) }
