// Writes sound as a WAV file. Eight bits for each sample are plenty for a square wave.
import ./synth

const header_size = 44

pub fn encode(samples: [F32], sample_rate: u32) -> List<u8> {
  // Each of the one voice's three levels has its own byte, and no sample is added, lost or moved.
  claim result.size == 44 + samples.size + samples.size % 2
  claim result.le32(40) == samples.size and result.le32(24) == sample_rate
  claim every at, sample in samples {
    (sample != 0.0 or result[44 + at] == 128)
      and (sample != synth.level or result[44 + at] == 144)
      and (sample != -synth.level or result[44 + at] == 112)
  }

  // A chunk has to take up an even number of bytes.
  padding = samples.size % 2

  var file = List<u8>()
  file.extend("RIFF")
  file.put_le32(u32(header_size - 8 + samples.size + padding))
  file.extend("WAVEfmt ")
  file.put_le32(16)  // The size of the format, which follows.
  file.put_le16(1)   // The samples aren't compressed.
  file.put_le16(1)   // There's one channel.
  file.put_le32(sample_rate)
  file.put_le32(sample_rate)  // The bytes in a second.
  file.put_le16(1)            // The bytes in a sample.
  file.put_le16(8)            // The bits in a sample.
  file.extend("data")
  file.put_le32(u32(samples.size))
  for sample in samples {
    file.push(u8((128.0 + 128.0 * F64(sample)).to_int_clamped(0, 255)))
  }

  file.grow_by(padding, 0)
  file
}
