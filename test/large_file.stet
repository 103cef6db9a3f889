// Times the calls on a file of 100 MB, and fails if a small edit is slower there than on a small
// one.

import repair { Geometry, Node, Volume, root }

const large_size = 100_000_100
const edits = 10_000

type Failure = too_slow | wrong_bytes

fn time(work: fn() fails repair.Refusal) -> Duration {
  start = Clock.monotonic()
  work()
  Clock.monotonic() - start
}

fn time_edits(edit volume: Volume, file: Node) -> Duration {
  size = volume.size(file)
  time(
    () => for _ in 0..edits {
      volume.append(file, "KES 500;")
      volume.truncate(file, size)
    }
  )
}

fn main() {
  var volume = Volume(Geometry { inode_count: 8, block_count: 200_000, block_size: 512 })
  small = volume.create_file(root, "small")
  large = volume.create_file(root, "large")
  bytes = List.filled_by(large_size, n => u8(n % 251))
  volume.append(small, bytes[..356])
  Console.print("append 100 MB: {time(() => volume.append(large, bytes))}")

  // The best of many short rounds leaves out whatever else the machine was doing.
  var on_small = 1h, on_large = 1h
  for _ in 0..30 {
    on_small = min(on_small, time_edits(edit volume, small))
    on_large = min(on_large, time_edits(edit volume, large))
  }

  Console.print("{edits} appends and truncations: {on_small} at 356 bytes, {on_large} at 100 MB")
  if on_large > on_small * 2 { fail Failure.too_slow }

  var found = List<u8>()
  Console.print("read 100 MB: {time(() => found = volume.read(large))}")
  if found != bytes { fail Failure.wrong_bytes }
  Console.print("remove 100 MB: {time(() => volume.remove(root, "large"))}")
}
