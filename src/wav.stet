// Writes a WAV file of 16-bit samples in one channel.
import ./line { sample_rate }

// The header gives the size of the rest of the file in 32 bits, which allows some 12 hours.
pub const max_samples = ((1 << 32) - 1 - 36) / 2

pub type SampleCount = Int where 0 <= it <= max_samples

pub fn header(sample_count: SampleCount) -> List<u8> {
  claim result.size == 44

  var bytes = List<u8>()
  bytes.extend("RIFF")
  bytes.put_le32(u32(36 + 2 * sample_count))
  bytes.extend("WAVEfmt ")
  bytes.put_le32(16)  // the size of the format, which follows
  bytes.put_le16(1)   // whole-number samples
  bytes.put_le16(1)   // channels
  bytes.put_le32(sample_rate)
  bytes.put_le32(2 * sample_rate)  // bytes per second
  bytes.put_le16(2)                // bytes per sample
  bytes.put_le16(16)               // bits per sample
  bytes.extend("data")
  bytes.put_le32(u32(2 * sample_count))
  bytes
}

// Encodes samples from -1 to 1.
pub fn encode(samples: [F64]) -> List<u8> {
  var bytes = List.filled(2 * samples.size, u8(0))
  for i, sample in samples {
    level = (32_767.0 * sample).round_half_even().to_int(-32_767, 32_767) else panic("too loud")
    bytes.store_le16(2 * i, u16.wrap(level))  // two's complement
  }

  bytes
}

test "the format, worked by hand" {
  expect header(2) == concat([
    "RIFF",
    [40, 0, 0, 0],
    "WAVEfmt ",
    [16, 0, 0, 0],
    [1, 0, 1, 0],
    [0x80, 0xbb, 0, 0],
    [0, 0x77, 1, 0],
    [2, 0, 16, 0],
    "data",
    [4, 0, 0, 0],
  ])
  expect header(max_samples).le32(4) == 0xffff_fffe
  expect encode([0.0, 1.0, -1.0, 0.25]) == [0, 0, 0xff, 0x7f, 0x01, 0x80, 0, 0x20]
}
