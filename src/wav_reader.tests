import ./editor { Header, chunk, riff }

type Sample = Int where -8_388_608 <= it <= 8_388_607

fn read_bytes(file: [u8]) -> Recording { read((at, size) => copy (try file.slice(at, at + size))) }

fn frames_in(file: [u8]) -> List<Frame> {
  recording = read_bytes(file)
  List.filled_by(recording.size(), index => recording.at(index))
}

fn problem_with(file: [u8]) -> Problem? {
  _ = read_bytes(file) catch problem { return problem }
  none
}

test "a file that this program saved is read back" {
  var file = List<u8>()
  frame = Frame { left: 0.25, right: -0.125 }
  wav.write(wav.Format { frames: 2, rate: 44_100 }, _ => frame, bytes => file.extend(bytes))
  expect read_bytes(file).rate == 44_100
  expect frames_in(file) == [frame, frame]
}

test "every sample is read exactly, in each layout and among any other chunks" (
  drawn: [(Sample, Sample)],
  rate: Rate,
  extra: [u8],
) {
  header = Header { rate, channels: each(1, 2), bits: each(16, 24) }
  var samples = List<Int>(), expected = List<Frame>()
  for (first, second) in drawn.map(pair => (Int(pair.0), Int(pair.1))) + [(-8_388_608, 8_388_607)] {
    stored = [first, second][..header.channels].map(sample => sample >> (24 - header.bits))
    values = stored.map(sample => F64(sample) / (2.0).powi(header.bits - 1))
    samples.extend(stored)
    expected.push(Frame { left: values[0], right: values[values.size - 1] })
  }

  format = each(header.plain(), header.extensible())
  sound = header.data_chunk(samples)
  tags = chunk("LIST", extra)
  for chunks in [[tags, format, tags, sound, tags], [tags, sound, tags, format, tags]] {
    expect read_bytes(riff(chunks)).rate == rate
    expect frames_in(riff(chunks)) == expected
  }
}

test "a recording that takes several reads is whole" {
  size = each(frames_per_read, 2 * frames_per_read + 1)
  file = Header { channels: 2, bits: 24 }.file(List.filled_by(2 * size, i => i))
  expect frames_in(file) == List.filled_by(size, i => {
    Frame { left: F64(2 * i), right: F64(2 * i + 1) } / 8_388_608.0
  })
}

test "a file that's cut anywhere before its last sample ends is refused" {
  header = Header { bits: 24 }
  file = riff([chunk("JUNK", "odd"), header.extensible(), header.data_chunk([1, 2, 3])])
  for size in 0..4 { expect read_bytes(file[..size]) fails Problem.not_wav }
  for size in 4..file.size - 1 { expect read_bytes(file[..size]) fails Problem.cut_short }

  // Some writers leave out the last byte, which is only padding.
  expect frames_in(file[..file.size - 1]) == frames_in(file)
}

test "samples that end in the middle of a frame are cut short" {
  expect read_bytes(Header { channels: 2 }.file([1, 2, 3])) fails Problem.cut_short
}

test "a file with no samples is refused" {
  expect read_bytes(Header {}.file([])) fails Problem.no_samples
  expect read_bytes(riff([Header {}.plain()])) fails Problem.no_samples
}

test "another format is refused, with either header" {
  (header, problem) = each(
    (Header { bits: 8 }, Problem.not_pcm),
    (Header { bits: 32 }, Problem.not_pcm),
    (Header { tag: 3 }, Problem.not_pcm),
    (Header { channels: 0 }, Problem.wrong_channels),
    (Header { channels: 3 }, Problem.wrong_channels),
    (Header { rate: 7999 }, Problem.wrong_rate),
    (Header { rate: 384_001 }, Problem.wrong_rate),
  )

  file = riff([each(header.plain(), header.extensible()), header.data_chunk([1, 2, 3, 4, 5, 6])])
  expect problem_with(file) == problem
}

test "24-bit samples that are padded to 32 bits are refused" {
  var file = Header { bits: 32 }.file([1, 2, 3])
  file[34] = 24
  expect read_bytes(file) fails Problem.not_pcm
}

test "a file that isn't WAV is refused" {
  sound = Header {}.data_chunk([1])
  expect read_bytes("This is a note about gulls.") fails Problem.not_wav
  expect read_bytes(chunk("RIFF", "AVI ")) fails Problem.not_wav
  expect read_bytes(riff([sound])) fails Problem.not_wav
  expect read_bytes(riff([chunk("fmt ", [1, 0]), sound])) fails Problem.not_wav
}

test "a recording may last two minutes, and no longer" {
  expect read_bytes(Header {}.file(List.filled(960_000, 0))).size() == 960_000
  expect read_bytes(Header {}.file(List.filled(960_001, 0))) fails Problem.too_long
}
