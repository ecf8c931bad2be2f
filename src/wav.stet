// Writes a WAV file of 16-bit samples in one channel.
import ./line { sample_rate }
import ./row { row_of, row_size, zeros }

// The header gives the size of the rest of the file in 32 bits, which allows some 12 hours.
pub const max_samples = ((1 << 32) - 1 - 36) / 2

pub type SampleCount = Int where 0 <= it <= max_samples

pub const header_size = 44

pub fn header(sample_count: SampleCount) -> List<u8> {
  claim result.size == header_size

  var bytes = List<u8>()
  bytes.extend("RIFF")
  bytes.put_le32(u32(36 + 2 * sample_count))
  bytes.extend("WAVEfmt ")
  bytes.put_le32(16)  // the size of the format, which follows
  bytes.put_le16(1)   // whole-number samples
  bytes.put_le16(1)   // channels
  bytes.put_le32(sample_rate)
  bytes.put_le32(2 * sample_rate)  // bytes per second
  bytes.put_le16(2)                // bytes per sample
  bytes.put_le16(16)               // bits per sample
  bytes.extend("data")
  bytes.put_le32(u32(2 * sample_count))
  bytes
}

// A sample up to this size is encoded as zero.
pub const silent_level = 0.5 / 32_768.0

// Adding this to a small number rounds it to a whole one, with ties to even, and leaves that in the
// float's low bits in two's complement.
const rounder = F64(3 << 51)

// Encodes samples that are from -1 to 1 once they've been multiplied by `gain`.
pub simd fn encode(samples: [F64], gain: F64 = 1.0) -> List<u8> {
  claim result.size == 2 * samples.size

  var bytes = List.filled(2 * samples.size, u8(0)), at: Size = 0
  var clipped = zeros
  while at + row_size <= samples.size {
    levels = row_of(k => level_of(samples[at + k], gain))
    clipped = row_of(k => if fits(levels[k]) { clipped[k] } else { levels[k] })
    var codes = [u16(0); row_size]
    for k in 0..row_size { codes[k] = code_of(levels[k]) }
    for k in 0..row_size { bytes.store_le16(2 * (at + k), codes[k]) }
    at += row_size
  }

  for i in at..samples.size {
    level = level_of(samples[i], gain)
    if not fits(level) { panic("too loud") }
    bytes.store_le16(2 * i, code_of(level))
  }

  for k in 0..row_size {
    if clipped[k] != 0.0 { panic("too loud") }
  }

  bytes
}

inline fn level_of(sample: F64, gain: F64) -> F64 { 32_767.0 * (sample * gain) }
inline fn fits(level: F64) -> Bool { level.abs() < 32_767.5 }
inline fn code_of(level: F64) -> u16 { u16.wrap((level + rounder).bits()) }

test "a WAV file has the bytes that were worked out by hand" {
  expect header(2) == concat([
    "RIFF",
    [40, 0, 0, 0],
    "WAVEfmt ",
    [16, 0, 0, 0],
    [1, 0, 1, 0],
    [0x80, 0xbb, 0, 0],
    [0, 0x77, 1, 0],
    [2, 0, 16, 0],
    "data",
    [4, 0, 0, 0],
  ])
  expect header(max_samples).le32(4) == 0xffff_fffe
  expect encode([0.0, 1.0, -1.0, 0.25]) == [0, 0, 0xff, 0x7f, 0x01, 0x80, 0, 0x20]
  expect encode([silent_level, -silent_level]) == [0, 0, 0, 0]
}
