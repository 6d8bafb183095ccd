// Helpers that judge a saved file as a player and an outside meter would, with none of the
// program's code.
import ./frame { Frame }

pub fn frames_of(file: [u8]) -> List<Frame> {
  List.filled_by((file.size - 44) / 4, i => {
    Frame { left: sample_at(file, 44 + 4 * i), right: sample_at(file, 46 + 4 * i) }
  })
}

fn sample_at(file: [u8], at: Int) -> F64 {
  F64(i16.wrap(file.le16(at) else panic("the file is cut short"))) / 32767.0
}
