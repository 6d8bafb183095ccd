// Reads a recording from a WAV file of 16- or 24-bit PCM, mono or stereo.
import ./frame { Frame }
import ./recording { Recording, max_seconds }
import ./wav { Rate }

// Each reason follows the file's name in a message.
pub table Problem | reason: Str {
  not_wav         | "isn't a WAV file"
  not_pcm         | "isn't 16- or 24-bit PCM"
  wrong_channels  | "isn't mono or stereo"
  wrong_rate      | "has a sample rate that isn't from 8000 to 384000 Hz"
  no_samples      | "has no samples"
  cut_short       | "is cut short"
  too_long        | "is over two minutes long"
}

const pcm_tag = 1
const extensible_tag = 0xfffe

// An extensible header ends with a GUID that gives its real format.
const extensible_size = 40
const pcm_guid: [u8; 16] = [1, 0, 0, 0, 0, 0, 0x10, 0, 0x80, 0, 0, 0xaa, 0, 0x38, 0x9b, 0x71]

const frames_per_read = 16_384

// Where a chunk's contents are in the file.
data Chunk { start: Int, size: Int }

// How the samples are stored. `width` is the number of bytes in each.
data Layout { rate: Rate, channels: Int, width: Int } where 1 <= channels <= 2 and 2 <= width <= 3

// `read_exact(at, size)` gives that part of the file, or none if the file ends first. It's read a
// piece at a time, so that hours of sound can be refused without being loaded.
pub fn read<E>(read_exact: fn(Int, Int) -> List<u8>? fails E) -> Recording {
  claim if succeeds { result.size() <= 120 * result.rate }

  (format, samples) = find_chunks(read_exact)
  fields = read_exact(format.start, min(format.size, extensible_size)) else fail Problem.cut_short
  layout = parse_layout(fields)
  frame_size = layout.frame_size()
  if samples.size == 0 { fail Problem.no_samples }
  if samples.size % frame_size != 0 or read_exact(samples.start + samples.size - 1, 1) is none {
    fail Problem.cut_short
  }

  count = samples.size / frame_size
  if count > max_seconds * layout.rate { fail Problem.too_long }

  var piece = List<u8>()
  Recording.new(layout.rate, count, index => {
    if index % frames_per_read == 0 {
      size = min(frames_per_read, count - index) * frame_size
      piece = read_exact(samples.start + index * frame_size, size) else fail Problem.cut_short
    }

    layout.frame_in(piece[index % frames_per_read * frame_size..])
  })
}

// Returns the chunk that gives the format and the one that holds the samples, and skips any others.
fn find_chunks<E>(read_exact: fn(Int, Int) -> List<u8>? fails E) -> (Chunk, Chunk) {
  if read_exact(0, 4)?.starts_with("RIFF") != true { fail Problem.not_wav }
  form = read_exact(8, 4) else fail Problem.cut_short
  if not form.starts_with("WAVE") { fail Problem.not_wav }

  var format: Chunk? = none, samples: Chunk? = none, at = 12
  loop {
    if (format, samples) is (some(first), some(second)) { return (first, second) }
    header = read_exact(at, 8) else {
      fail if is_whole(at, read_exact) { missing(format) } else { Problem.cut_short }
    }

    chunk = Chunk { start: at + 8, size: size_in(header) }
    if header.starts_with("fmt ") { format = chunk }
    if header.starts_with("data") { samples = chunk }
    at = chunk.start + chunk.size + chunk.size % 2  // A chunk is padded to an even size.
  }
}

// Says whether the file has all that its first header promises, when its chunks reach this far.
fn is_whole<E>(end: Int, read_exact: fn(Int, Int) -> List<u8>? fails E) -> Bool {
  header = read_exact(0, 8) else return false
  promised = 8 + size_in(header)
  end - promised is 0..=1 and read_exact(promised - 1, 1) is not none
}

fn missing(format: Chunk?) -> Problem {
  if format is none { :not_wav } else { :no_samples }
}

fn size_in(header: [u8]) -> Int { header.le32(4) else panic("a chunk's header has 8 bytes") }

fn parse_layout(fields: [u8]) -> Layout {
  (some(tag), some(channels), some(hertz), some(frame_size), some(bits)) = (
    fields.le16(0),
    fields.le16(2),
    fields.le32(4),
    fields.le16(12),
    fields.le16(14),
  ) else fail Problem.not_wav

  is_pcm = tag == pcm_tag or (tag == extensible_tag and fields.slice(24, 40) == pcm_guid[..])
  if not is_pcm or bits is not (16 | 24) { fail Problem.not_pcm }
  if channels is not (1 | 2) { fail Problem.wrong_channels }
  rate = Rate.of(hertz) else fail Problem.wrong_rate

  layout = Layout { rate, channels, width: bits / 8 }
  if frame_size != layout.frame_size() { fail Problem.not_pcm }
  layout
}

fn Layout.frame_size(self) -> Int { @channels * @width }

// Reads the frame that these bytes begin with. In mono, the last channel is the first one too.
fn Layout.frame_in(self, bytes: [u8]) -> Frame {
  Frame { left: @sample_in(bytes), right: @sample_in(bytes[(@channels - 1) * @width..]) }
}

// A sample is in two's complement, with its low byte first.
fn Layout.sample_in(self, bytes: [u8]) -> F64 {
  high: Int = i8.wrap(bytes[@width - 1])
  lowest = if @width == 3 { bytes[0] } else { 0 }
  F64(65_536 * high + 256 * Int(bytes[@width - 2]) + lowest) / 8_388_608.0
}
