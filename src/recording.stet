// Records a pluck at a comfortable level, in bounded memory however long it lasts.
import ./harp { Harp }
import ./wav

// A block is about 87 seconds, or 32 MB, so most recordings are a single one.
const usual_block_size = 1 << 22

// The loudest sample is 1 dB under full scale.
const peak_level = 0.89

// A sound that's cut off while it still rings would click, so its last 5 ms are faded out.
const fade_out_samples = 240

// Passes the first `sample_count` samples to `add`, as the data of a WAV file.
pub fn record<E>(
  take harp: Harp,
  sample_count: Size,
  block_size: Size = usual_block_size,
  add: fn([u8]) fails E,
) {
  require block_size > 0

  var block = List.filled(min(block_size, sample_count), 0.0)
  harp.play(edit block)

  // Pegs can focus the waves long after the pluck, so the later blocks have to be rehearsed.
  gain = peak_level / max(loudest(block), rehearse(harp, sample_count - block.size))
  for start in 0..sample_count by block_size {
    if start > 0 {
      block.truncate(min(block_size, sample_count - start))
      harp.play(edit block)
    }

    for i, edit sample in block {
      remaining = sample_count - 1 - (start + i)
      sample *= gain
      if remaining < fade_out_samples { sample *= F64(remaining) / F64(fade_out_samples) }
    }

    add(wav.encode(block))
  }
}

// Returns the size of the loudest sample to come, without keeping the sound.
fn rehearse(take harp: Harp, sample_count: Size) -> F64 {
  var buffer = [0.0; 1024], peak = 0.0
  for start in 0..sample_count by buffer.size {
    edit samples = buffer[..min(buffer.size, sample_count - start)]
    harp.play(edit samples)
    peak = max(peak, loudest(samples))
  }

  peak
}

fn loudest(samples: [F64]) -> F64 {
  var peak = 0.0
  for sample in samples { peak = max(peak, sample.abs()) }
  peak
}
