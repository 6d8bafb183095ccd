expect to_pcm(0.0) == 0
expect to_pcm(0.25) == 8192
expect to_pcm(-0.25) == -8192

test "a sample beyond full scale stops there" {
  sample = each(1.0, 1.00002, 2.0, 65536.0, 1e300, F64.infinity())
  expect to_pcm(sample) == 32767
  expect to_pcm(-sample) == -32767
}

test "a louder sample never becomes a quieter one" (a: F64, b: F64) {
  if a <= b { expect to_pcm(a) <= to_pcm(b) }
}

test "a small file, byte for byte" {
  var file = List<u8>()
  frame = Frame { left: 0.25, right: -1.0 }
  write(Format { frames: 2, rate: 44_100 }, _ => frame, bytes => file.extend(bytes))
  expect file == concat([
    "RIFF",
    [44, 0, 0, 0],
    "WAVEfmt ",
    [16, 0, 0, 0, 1, 0, 2, 0, 0x44, 0xac, 0, 0, 0x10, 0xb1, 2, 0, 4, 0, 16, 0],
    "data",
    [8, 0, 0, 0],
    [0x00, 0x20, 0x01, 0x80, 0x00, 0x20, 0x01, 0x80],
  ])
}

expect header(Format { frames: max_frames, rate: max_rate }).le32(4) == 0xffff_fffc

expect Format { frames: 1, rate: 8000 }.max_passes() == 1_073_741_814
expect Format { frames: 2_880_000, rate: 48_000 }.max_passes() == 372
expect Format { frames: 536_870_907, rate: 8000 }.max_passes() == 2
expect Format { frames: 536_870_908, rate: 8000 }.max_passes() == 1
