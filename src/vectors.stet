// A vector of 64 bytes, seen as numbers of three widths. Converting between them takes no
// instruction, since the bytes stay where they are.
//
// A group has a search for each byte. Wider numbers need more than one vector, and a search's
// number is then in the place that covers its byte. So lane 4k + q is item k of the Words
// for *quarter* q, and lane 2k + s is item k of the Halves for *side* s.
pub const lane_count = 64
pub const half_count = lane_count / 2
pub const word_count = lane_count / 4

pub type Bytes = [u8; lane_count]
pub type Halves = [u16; half_count]
pub type Words = [i32; word_count]

pub type Quarter = Int where 0 <= it < 4

pub inline fn halves_as_bytes(halves: Halves) -> Bytes {
  var bytes = [u8(0); lane_count]
  for k in 0..lane_count { bytes[k] = u8.wrap(halves[k / 2] >> (8 * (k % 2))) }
  bytes
}

pub inline fn words_as_bytes(words: Words) -> Bytes {
  var bytes = [u8(0); lane_count]
  for k in 0..lane_count { bytes[k] = u8.wrap(words[k / 4] >> (8 * (k % 4))) }
  bytes
}

pub inline fn halves_as_words(halves: Halves) -> Words {
  var words = [i32(0); word_count]
  for k in 0..word_count {
    words[k] = i32(halves[2 * k]) | (i32(halves[2 * k + 1]) <<% 16)
  }

  words
}

pub inline fn words_as_halves(words: Words) -> Halves {
  var halves = [u16(0); half_count]
  for k in 0..half_count { halves[k] = u16.wrap(words[k / 2] >> (16 * (k % 2))) }
  halves
}

pub inline fn bytes_as_words(bytes: Bytes) -> Words {
  var words = [i32(0); word_count]
  for k in 0..word_count {
    words[k] = i32(bytes[4 * k])
      | (i32(bytes[4 * k + 1]) << 8)
      | (i32(bytes[4 * k + 2]) << 16)
      | (i32(bytes[4 * k + 3]) <<% 24)
  }

  words
}

pub inline fn pack(low: i16, high: i16) -> i32 { i32(u16.wrap(low)) | (i32(high) <<% 16) }

// Adds packed pairs, with no carry from the low number to the high one.
pub inline fn add_halves(a: Words, b: Words) -> Words {
  var sums = words_as_halves(a)
  addends = words_as_halves(b)
  for k in 0..half_count { sums[k] +%= addends[k] }
  halves_as_words(sums)
}

// Takes two pairs of signed 16-bit numbers, multiplies low by low and high by high, and adds the
// products. That's one instruction for a whole vector, even with a further addition.
pub inline fn dot(a: i32, b: i32) -> i32 {
  i32(i16.wrap(a)) *% i32(i16.wrap(b)) +% (a >> 16) *% (b >> 16)
}
