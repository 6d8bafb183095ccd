// Helpers that write WAV files as an audio editor would, with none of the program's code.

pub data Header { rate: Int = 8000, channels: Int = 1, bits: Int = 16, tag: Int = 1 }

pub fn chunk(name: Str, contents: [u8]) -> List<u8> {
  padding = List.filled(contents.size % 2, u8(0))
  concat([name, u32(contents.size).le_bytes(), contents, padding])
}

pub fn riff(chunks: [List<u8>]) -> List<u8> { chunk("RIFF", concat(["WAVE", chunks.join([])])) }

pub fn Header.plain(self) -> List<u8> { chunk("fmt ", @fields(@tag)) }

pub fn Header.extensible(self) -> List<u8> {
  var fields = @fields(0xfffe)
  fields.put_le16(22)
  fields.put_le16(u16(@bits))
  fields.put_le32(if @channels == 1 { 4 } else { 3 })  // the speakers
  fields.put_le32(u32(@tag))
  fields.extend([0, 0, 0x10, 0, 0x80, 0, 0, 0xaa, 0, 0x38, 0x9b, 0x71])
  chunk("fmt ", fields)
}

fn Header.fields(self, tag: Int) -> List<u8> {
  var fields = List<u8>()
  fields.put_le16(u16(tag))
  fields.put_le16(u16(@channels))
  fields.put_le32(u32(@rate))
  fields.put_le32(u32(@rate * @channels * @bits / 8))
  fields.put_le16(u16(@channels * @bits / 8))
  fields.put_le16(u16(@bits))
  fields
}

// The channels take turns in `samples`.
pub fn Header.data_chunk(self, samples: [Int]) -> List<u8> {
  var bytes = List<u8>()
  for sample in samples { bytes.extend(u32.wrap(sample).le_bytes()[..@bits / 8]) }
  chunk("data", bytes)
}

pub fn Header.file(self, samples: [Int]) -> List<u8> { riff([@plain(), @data_chunk(samples)]) }

// Pastes a saved loop end to end.
pub fn pasted(loop_file: [u8], times: Int) -> List<u8> {
  var samples = List<u8>()
  for _ in 0..times { samples.extend(loop_file[44..]) }
  riff([chunk("fmt ", loop_file[20..36]), chunk("data", samples)])
}
