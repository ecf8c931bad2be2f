// Records a pluck at a comfortable level, in bounded memory however long it lasts.
import ./harp { Harp }
import ./output
import ./wav

// A block is small enough to stay in the processor's cache.
const usual_block_size = 1 << 14

// The loudest sample is 1 dB under full scale.
const peak_level = 0.89

// A sound that's cut off while it still rings would click, so its last 5 ms are faded out.
const fade_out_samples = 240

// Puts the first `sample_count` samples of a fresh pluck in the output as the data of a WAV file,
// from `first_byte` on. A piece may be put again, and then the later one counts. `hear` gets each
// block once and unscaled, until the sound is too faint for the file to hold.
//
// Pegs can focus the waves long after the pluck, so the right gain isn't known until the end. But
// the loudest sample usually comes early. So each block is scaled by the loudest one so far, and
// only the blocks before the loudest of all have to be played twice.
pub fn record(
  plucked: Harp,
  first_byte: Size,
  sample_count: Size,
  block_size: Size = usual_block_size,
  hear: fn([F64]),
) {
  require block_size > 0

  // The pieces stay inside this pluck's part of the file, and leave no gap in it.
  spec end = first_byte + 2 * sample_count
  claim before output.put(offset, bytes) { first_byte <= offset and offset + bytes.size <= end }
  claim if succeeds { output.has_put(first_byte, end) }

  var harp = copy plucked, buffer = List.filled(min(block_size, sample_count), 0.0)
  var peak = 0.0, peak_start = 0
  for start in 0..sample_count by block_size {
    invariant output.has_put(first_byte, first_byte + 2 * start)
    invariant peak_start % block_size == 0
      and start % block_size == 0
      and peak_start <= sample_count

    edit block = buffer.first_items(sample_count - start)
    if plucked.loudest_possible(after: start) < peak * wav.silent_level {
      output.put(first_byte + 2 * start, List.filled(2 * block.size, 0))
      continue
    }

    harp.play(edit block)
    hear(block)
    block_peak = loudest(block)
    if block_peak > peak { (peak, peak_start) = (block_peak, start) }
    output.put(first_byte + 2 * start, encode(edit block, peak, sample_count - start))
  }

  harp = plucked
  for start in 0..peak_start by block_size {
    invariant start % block_size == 0

    harp.play(edit buffer)
    output.put(first_byte + 2 * start, encode(edit buffer, peak, sample_count - start))
  }
}

// Scales a block that starts this many samples before the end of the recording.
fn encode(edit block: [F64], peak: F64, samples_to_end: Size) -> List<u8> {
  claim result.size == 2 * block.size

  gain = peak_level / peak
  if samples_to_end - block.size >= fade_out_samples { return wav.encode(block, gain) }

  for edit sample in block { sample *= gain }
  for i in max(samples_to_end - fade_out_samples, 0)..block.size {
    block[i] *= F64(samples_to_end - 1 - i) / F64(fade_out_samples)
  }

  wav.encode(block)
}

simd fn loudest(samples: [F64]) -> F64 {
  var peaks = [0.0; 32], at: Size = 0
  while at + peaks.size <= samples.size {
    for k in 0..peaks.size {
      size = samples[at + k].abs()
      peaks[k] = if size > peaks[k] { size } else { peaks[k] }
    }

    at += peaks.size
  }

  var peak = 0.0
  for size in peaks { peak = max(peak, size) }
  for sample in samples[at..] { peak = max(peak, sample.abs()) }
  peak
}
