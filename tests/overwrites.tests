// A receipt that was overwritten is never passed off as a good one.

import ../repair { Geometry, Node, Refusal, Volume, root }

// Returns a new volume, and its empty files a and b.
fn two_files(block_count: Int = 4) -> (Volume, Node, Node) {
  var volume = Volume(Geometry { inode_count: 8, block_count, block_size: 8 })
  a = volume.create_file(root, "a")
  b = volume.create_file(root, "b")
  (volume, a, b)
}

// Returns a volume on which b's "KES 900" has overwritten a's "KES 500".
fn clash() -> (Volume, Node, Node) {
  var (volume, a, b) = two_files()
  volume.append(a, "KES 500")
  volume.damage(:flip_block(0))
  volume.append(b, "KES 900")
  (volume, a, b)
}

fn check(edit volume: Volume) -> List<Text> {
  var report = List<Text>()
  volume.start_check()
  while volume.is_checking() {
    report.append(volume.step(3).findings.map(found => "{found}"))
  }

  report
}

test "an overwritten receipt is refused, even once no check can see the clash" {
  var (volume, a, b) = clash()
  expect volume.read(a) fails :overwritten
  expect volume.read(b).utf8() == "KES 900"

  volume.remove(root, "b")
  expect check(edit volume) == ["block 0: in use but marked free, now marked used"]
  expect volume.read(a) fails :overwritten
  expect volume.read_unverified(a).utf8() == "KES 900"
}

expect "{Refusal.overwritten}" == "some of the file's bytes were overwritten"

test "wrong bytes stay refused through a move, until they're truncated away" {
  var (volume, a, b) = clash()
  _ = check(edit volume)
  volume.append(a, "0")
  expect check(edit volume).is_empty() and volume.read(b).utf8() == "KES 900"
  expect volume.read(a) fails :overwritten
  expect volume.read_unverified(a).utf8() == "KES 9000"

  volume.truncate(a, 5)
  expect volume.read(a) fails :overwritten
  volume.truncate(a, 0)
  volume.append(a, "KES 500")
  expect volume.read(a).utf8() == "KES 500"
}

test "two files that write over each other are both refused" {
  var (volume, a, b) = two_files()
  volume.append(a, "KES 5")
  volume.damage(:flip_block(0))
  volume.append(b, "KES 900")
  volume.append(a, "55")
  for file in [a, b] {
    expect volume.read(file) fails :overwritten
    expect volume.read_unverified(file).utf8() == "KES 955"
  }
}

test "a file that writes over itself is refused" {
  var (volume, a, _) = two_files()
  volume.append(a, "KES 500;")
  volume.damage(:flip_block(0))
  volume.append(a, "KES 900;")
  expect volume.read(a) fails :overwritten
  expect volume.read_unverified(a).utf8() == "KES 900;KES 900;"
}

test "a file reads again once the block that was written over is truncated away" {
  var (volume, a, b) = two_files()
  volume.append(a, "KES 100;KES 200;KES 300;")
  volume.damage(:flip_block(1))
  volume.append(b, "KES 900")
  expect volume.read(a) fails :overwritten
  expect volume.read(b).utf8() == "KES 900"

  volume.truncate(a, 16)
  expect volume.read(a) fails :overwritten
  expect volume.read(b).utf8() == "KES 900"

  volume.truncate(a, 8)
  expect volume.read(a).utf8() == "KES 100;" and volume.read(b).utf8() == "KES 900"
}

test "wrong tables alone don't get a read refused" {
  var (volume, a, b) = two_files()
  volume.append(a, "KES 500")
  volume.damage(:flip_block(0))
  expect volume.read(a).utf8() == "KES 500"
  _ = check(edit volume)
  volume.append(b, "KES 900")
  expect volume.read(a).utf8() == "KES 500" and volume.read(b).utf8() == "KES 900"
}

test "an unverified read still needs a file" {
  var (volume, a, _) = clash()
  volume.remove(root, "a")
  expect volume.read_unverified(a) fails :gone
  expect volume.read_unverified(root) fails :not_a_file
}

test "a file that was written over reads whenever all its bytes are right" {
  var (volume, a, b) = clash()
  volume.truncate(b, 4)
  volume.append(b, "500;")
  expect volume.read(a).utf8() == "KES 500" and volume.read(b).utf8() == "KES 500;"

  volume.truncate(b, 6)
  volume.append(b, "1")
  expect volume.read(a) fails :overwritten
  volume.truncate(a, 6)
  expect volume.read(a).utf8() == "KES 50"
}

test "an append that's given its own file's last block is refused on reading" {
  var (volume, a, _) = two_files()
  volume.append(a, "KES 5")
  volume.damage(:flip_block(0))
  volume.append(a, "00;KES 599;")
  expect volume.read(a) fails :overwritten
  expect volume.read_unverified(a).utf8() == "KES 500;KES 500;"
}

test "a new file that takes an overwritten one's inode and block reads" {
  var (volume, a, b) = clash()
  volume.remove(root, "a")
  c = volume.create_file(root, "c")
  volume.append(c, "KES 7")
  expect c.index == a.index and volume.read(c).utf8() == "KES 7"
  expect volume.read(b) fails :overwritten
}

test "a file that fills its shared block isn't moved, so an append needs no spare block" {
  var (volume, a, b) = two_files(block_count: 2)
  volume.append(a, "KES 500;")
  volume.damage(:flip_block(0))
  volume.append(b, "KES 900;")
  _ = check(edit volume)
  volume.append(b, "x")
  expect volume.read(b).utf8() == "KES 900;x" and volume.free_blocks() == 0
  expect check(edit volume) == ["block 0: given out more than once, so data was overwritten"]
}
