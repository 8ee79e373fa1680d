// Returns a WAV file of mono 16-bit samples.
pub fn encode(samples: [i16], rate: u32) -> List<u8> {
  size = u32(2 * samples.size)
  var file = List<u8>()
  file.extend("RIFF")
  file.put_le32(36 + size)
  file.extend("WAVEfmt ")
  file.put_le32(16)  // The size of the format's fields.
  file.put_le16(1)   // Plain PCM.
  file.put_le16(1)   // Channels.
  file.put_le32(rate)
  file.put_le32(2 * rate)  // Bytes a second.
  file.put_le16(2)         // Bytes a sample.
  file.put_le16(16)        // Bits a sample.
  file.extend("data")
  file.put_le32(size)
  for sample in samples { file.put_le16(u16.wrap(sample)) }
  file
}
