// A receipt that was overwritten is never passed off as a good one.

import ../repair { Geometry, Node, Volume, root }

// Returns a new volume, and its empty files a and b.
fn two_files(block_count: Int = 4) -> (Volume, Node, Node) {
  var volume = Volume(Geometry { inode_count: 8, block_count, block_size: 8 })
  a = volume.create_file(root, "a")
  b = volume.create_file(root, "b")
  (volume, a, b)
}

// Returns a volume on which b's "KES 900" has overwritten a's "KES 500".
fn clash() -> (Volume, Node, Node) {
  var (volume, a, b) = two_files()
  volume.append(a, "KES 500")
  volume.damage(:flip_block(0))
  volume.append(b, "KES 900")
  (volume, a, b)
}

fn check(edit volume: Volume) -> List<Text> {
  var report = List<Text>()
  volume.start_check()
  while volume.is_checking() {
    report.append(volume.step(3).findings.map(found => "{found}"))
  }

  report
}

test "an overwritten receipt is refused, even once no check can see the clash" {
  var (volume, a, b) = clash()
  expect volume.read(a) fails _
  expect volume.read(b).utf8() == "KES 900"

  volume.remove(root, "b")
  expect check(edit volume) == ["block 0: in use but marked free, now marked used"]
  expect volume.read(a) fails _
}
