// Records a pluck at a comfortable level, in the same memory however long it lasts.
import ./harp { Harp }
import ./wav

const block_size = 4096

// The loudest sample is 1 dB under full scale.
const peak_level = 0.89

// A sound that's cut off while it still rings would click, so its last 5 ms are faded out.
const fade_out_samples = 240

// Passes the first `sample_count` samples to `add`, as the data of a WAV file.
pub fn record<E>(harp: Harp, sample_count: Size, add: fn([u8]) fails E) {
  // Pegs can focus the waves long after the pluck, so only a rehearsal can find the loudest sample.
  var loudest = 0.0
  for_each_block(harp, sample_count, (_, edit block) => {
    for sample in block { loudest = max(loudest, sample.abs()) }
  })

  gain = peak_level / loudest
  for_each_block(harp, sample_count, (start, edit block) => {
    for i, edit sample in block {
      remaining = sample_count - 1 - (start + i)
      sample *= gain
      if remaining < fade_out_samples { sample *= F64(remaining) / F64(fade_out_samples) }
    }

    add(wav.encode(block))
  })
}

fn for_each_block<E>(take harp: Harp, sample_count: Size, visit: fn(Int, edit [F64]) fails E) {
  var buffer = List.filled(block_size, 0.0)
  for start in 0..sample_count by block_size {
    edit block = buffer[..min(block_size, sample_count - start)]
    harp.play(edit block)
    visit(start, edit block)
  }
}
