type PlaySize = Int where 1 <= it <= 1_000_000
type Room = Int where 0 <= it <= 70_000_000

fn gaps(times: Times, size: Int, frames: Int, seed: u64) -> List<Int> {
  var rng = random.new(seed)
  starts = scatter(times, size, frames, edit rng)
  List.filled_by(starts.size - 1, i => starts[i + 1] - starts[i])
}

fn expect_fair(times: Times, size: Int, room: Int, seed: u64) {
  frames = times * size + room
  found = gaps(times, size, frames, seed)
  expect found.size == times and found.sum() == frames

  average = F64(frames) / F64(times)
  expect found.all(gap => gap >= size and average / 2.0 <= F64(gap) <= 2.0 * average)
  expect found.any(gap => gap != found[0]) == (times > 1 and room > 0)
}

test "plays never overlap, are half to twice the average apart, and are uneven if there's room" (
  times: Times,
  size: PlaySize,
  room: Room,
  seed: u64,
) {
  expect_fair(times, size, room, seed)
}

test "that holds in the smallest and the tightest loops" {
  times: Times = each(1, 2, 3, 7, 1000)
  size = each(1, 2, 50)
  for room in 0..20 {
    for seed in 0..10 { expect_fair(times, size, room, u64(seed)) }
  }
}

test "with plenty of room, gaps of all sizes are mixed all round the loop" {
  for part in gaps(1000, 10, 1_000_000, u64(each(0..5))).chunks(100) {
    expect part.count(gap => gap < 750) >= 15
    expect part.count(gap => 750 <= gap <= 1250) >= 15
    expect part.count(gap => gap > 1250) >= 15
  }
}
