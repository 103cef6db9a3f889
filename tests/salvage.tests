// What a salvage does about each kind of harm.

import ../repair { Finding, Geometry, Mismatch, Node, Phase, Run, Volume, root }
import ./calls

const block_0 = Run { first: 0, count: 1 }

// Returns a new volume, its directory lost, and its empty files a and b.
pub fn new_volume(block_count: Int = 4) -> (Volume, Node, Node, Node) {
  var volume = Volume(Geometry { inode_count: 8, block_count, block_size: 8 })
  lost = volume.create_directory(root, "lost")
  a = volume.create_file(root, "a")
  b = volume.create_file(root, "b")
  (volume, lost, a, b)
}

// Returns the same, once b's "KES 900" has overwritten a's "KES 500".
pub fn clash(block_count: Int = 4) -> (Volume, Node, Node, Node) {
  var (volume, lost, a, b) = new_volume(block_count)
  volume.append(a, "KES 500")
  volume.damage(:flip_block(0))
  volume.append(b, "KES 900")
  (volume, lost, a, b)
}

fn finish(edit volume: Volume) -> List<Finding> {
  var report = List<Finding>()
  while volume.is_checking() { report.append(volume.step(3).findings) }
  report
}

fn check(edit volume: Volume) -> List<Finding> {
  volume.start_check()
  finish(edit volume)
}

fn salvage(edit volume: Volume, lost: Node) -> List<Finding> {
  volume.start_salvage(lost)
  finish(edit volume)
}

pub fn step_to(edit volume: Volume, phase: Phase) {
  while volume.phase() != phase { _ = volume.step(1) }
}

fn names_in(volume: Volume, directory: Node) -> List<Text> {
  volume.list(directory).map(entry => entry.0).sorted()
}

// Frees a file, by removing a name of its in the root, and leaves its other names dead.
fn kill(edit volume: Volume, name: Str) {
  volume.damage(:link_count(volume.lookup(root, name), 1))
  volume.remove(root, name)
}

// Removes a file's only name, which is in the root, and leaves it an orphan.
pub fn make_orphan(edit volume: Volume, name: Str) {
  volume.damage(:link_count(volume.lookup(root, name), 2))
  volume.remove(root, name)
}

test "a salvage is a check and then one more phase, and nothing else can start meanwhile" {
  var (volume, lost, a, _) = new_volume()
  var phases = List<Phase>()
  volume.start_salvage(lost)
  while volume.is_checking() {
    phases.push_unique(volume.phase())
    expect volume.start_check() fails :check_running
    for node in [lost, a] { expect volume.start_salvage(node) fails :check_running }
    expect volume.step(1).findings.is_empty()
  }

  expect phases == [:scanning, :reporting, :salvaging]

  volume.start_check()
  while volume.is_checking() {
    expect volume.phase() != :salvaging
    expect volume.start_salvage(lost) fails :check_running
    _ = volume.step(1)
  }
}

test "a salvage needs a directory" {
  var (volume, lost, a, _) = new_volume()
  volume.remove(root, "lost")
  expect volume.start_salvage(lost) fails :gone
  expect volume.start_salvage(a) fails :not_a_directory
  expect not volume.is_checking()
}

test "a dead name is removed, and the file that reuses its inode is left alone" {
  var (volume, lost, a, _) = new_volume()
  volume.link(root, "copy", a)
  kill(edit volume, "a")
  c = volume.create_file(root, "c")
  expect salvage(edit volume, lost) == [:dead_names(1), :name_removed(root, "copy")]
  expect names_in(volume, root) == ["b", "c", "lost"] and volume.link_count(c) == 1
  expect check(edit volume).is_empty()
}

test "a dead name is found wherever a removal moves it" {
  var (volume, lost, a, b) = new_volume()
  for n in 0..3 { volume.link(root, "live {n}", b) }
  for n in 0..3 { volume.link(root, "dead {n}", a) }
  kill(edit volume, "a")
  volume.start_salvage(lost)
  step_to(edit volume, :salvaging)
  _ = volume.step(each(1..10))
  for n in 0..3 { volume.remove(root, "live {n}") }
  volume.link(root, "new", b)
  _ = finish(edit volume)
  expect names_in(volume, root) == ["b", "lost", "new"]
}

test "a dead name is removed and an orphan is adopted" {
  var (volume, lost, a, b) = new_volume()
  volume.link(root, "copy", a)
  kill(edit volume, "a")
  expect volume.create_file(root, "c").index == a.index
  volume.append(b, "KES 900")
  make_orphan(edit volume, "b")
  expect salvage(edit volume, lost) == [
    :dead_names(1),
    :link_count(b, Mismatch { recorded: 1, actual: 0 }),
    :orphan(b),
    :name_removed(root, "copy"),
    :adopted(b),
  ]

  expect names_in(volume, root) == ["c", "lost"] and volume.list(lost) == [("inode 3", b)]
  expect volume.read(b).utf8() == "KES 900" and volume.link_count(b) == 1
  expect check(edit volume).is_empty()
}

// Returns a volume whose salvage has just reported that b is an orphan, with lost and b.
fn orphan_just_reported() -> (Volume, Node, Node) {
  var (volume, lost, _, b) = new_volume()
  volume.append(b, "KES 900")
  make_orphan(edit volume, "b")
  volume.start_salvage(lost)
  while not volume.step(1).findings.has(:orphan(b)) { expect volume.is_checking() }
  (volume, lost, b)
}

test "an orphan that's linked after it was reported gets no second name" {
  var (volume, _, b) = orphan_just_reported()
  volume.link(root, "kept", b)
  expect finish(edit volume).is_empty() and volume.link_count(b) == 1
}

test "a file that takes a discarded orphan's inode isn't adopted" {
  var (volume, lost, b) = orphan_just_reported()
  volume.discard(b)
  expect volume.create_file(root, "c").index == b.index
  expect finish(edit volume).is_empty() and volume.list(lost).is_empty()
}

test "an orphan never replaces a name, and a later salvage tries again" {
  var (volume, lost, b) = orphan_just_reported()
  other = volume.create_file(lost, "inode 3")
  expect finish(edit volume) == [:left(b, :name_taken)]
  expect volume.read(b).utf8() == "KES 900" and volume.lookup(lost, "inode 3") == other
  expect salvage(edit volume, root) == [:orphan(b), :adopted(b)]
}

test "an orphan is left if its directory is gone, even if another has taken that inode" {
  var (volume, lost, b) = orphan_just_reported()
  volume.remove(root, "lost")
  if each(false, true) {
    expect volume.create_directory(root, "lost").index == lost.index
  }

  expect finish(edit volume) == [:left(b, :gone)]
  expect volume.read(b).utf8() == "KES 900"
}

test "a dead name doesn't keep an orphan out, whichever is reached first" {
  var (volume, early, a, b) = new_volume()
  lost = each(early, volume.create_directory(root, "late"))
  volume.link(lost, "inode 3", a)
  kill(edit volume, "a")
  make_orphan(edit volume, "b")
  expect salvage(edit volume, lost)[3..] == [:name_removed(lost, "inode 3"), :adopted(b)]
  expect volume.list(lost) == [("inode 3", b)]
}

test "wrong bytes in a block that's no longer shared are put back with no block free" {
  var (volume, lost, a, _) = clash(block_count: 2)
  volume.remove(root, "b")
  _ = check(edit volume)
  c = volume.create_file(root, "c")
  volume.append(c, "KES 700")
  expect volume.free_blocks() == 0 and salvage(edit volume, lost) == [:restored(a)]
  expect volume.read(a).utf8() == "KES 500" and volume.read(c).utf8() == "KES 700"
  expect volume.blocks.originals.is_empty()
}

test "a file whose wrong bytes were truncated away isn't reported, and its copy is dropped" {
  var (volume, lost, a, _) = clash()
  volume.remove(root, "b")
  volume.truncate(a, 4)
  _ = check(edit volume)
  expect salvage(edit volume, lost).is_empty() and volume.blocks.originals.is_empty()
  expect volume.read(a).utf8() == "KES "
}

test "wrong bytes that an append moves ahead of the salvage are put back" {
  var (volume, lost, a, b) = clash()
  volume.start_salvage(lost)
  step_to(edit volume, :salvaging)
  volume.append(a, "0; KES 1")
  expect finish(edit volume) == [:restored(a)]
  expect volume.read(a).utf8() == "KES 5000; KES 1" and volume.read(b).utf8() == "KES 900"
}

test "an overwritten receipt is given back by a salvage, and not by a check" {
  var (volume, lost, a, b) = clash()
  var checked = copy volume
  _ = check(edit checked)
  expect checked.read(a) fails :overwritten

  expect salvage(edit volume, lost)
    == [:free_blocks(Mismatch { recorded: 2, actual: 3 }), :shared(block_0), :restored(a)]
  expect volume.read(a).utf8() == "KES 500" and volume.read(b).utf8() == "KES 900"
  expect volume.free_blocks() == 2 and check(edit volume).is_empty()
}

test "a shared block is left while there's no room, and a later salvage tries again" {
  var (volume, lost, a, b) = clash(block_count: 2)
  _ = check(edit volume)
  volume.append(volume.create_file(root, "c"), "KES 700")
  expect salvage(edit volume, lost) == [:shared(block_0), :left(a, :no_space), :left(b, :no_space)]
  expect volume.read(a) fails :overwritten
  expect volume.read(b).utf8() == "KES 900"

  volume.remove(root, "c")
  expect salvage(edit volume, lost) == [:shared(block_0), :restored(a)]
  expect volume.read(a).utf8() == "KES 500" and volume.read(b).utf8() == "KES 900"
  expect volume.free_blocks() == 0 and check(edit volume).is_empty()
}

test "a block moves from the middle of a file, or is put back after an append has moved it" {
  var (volume, lost, a, b) = new_volume(block_count: 8)
  volume.append(a, "KES 100;KES 200;KES 300;")
  volume.damage(:flip_block(1))
  volume.append(b, "KES 900")
  volume.start_salvage(lost)
  step_to(edit volume, :reporting)
  is_edited = each(false, true)
  if is_edited {
    volume.truncate(a, 13)
    volume.append(a, "50;")
  }

  var report = List<Finding>()
  while volume.is_checking() {
    report.append(volume.step(1).findings)
    expect volume.read(b).utf8() == "KES 900"
  }

  expect report == [:shared(Run { first: 1, count: 1 }), :restored(a)]
  if is_edited {
    expect volume.read(a).utf8() == "KES 100;KES 250;" and volume.free_blocks() == 5
  } else {
    expect volume.read(a).utf8() == "KES 100;KES 200;KES 300;" and volume.free_blocks() == 4
    expect calls.blocks_of(volume, a) == [0, 3, 2] and calls.blocks_of(volume, b) == [1]
  }
}

test "a file that wrote over itself is restored once" {
  var (volume, lost, a, _) = new_volume()
  volume.append(a, "KES 500;")
  volume.damage(:flip_block(0))
  volume.append(a, "KES 900;")
  expect salvage(edit volume, lost)[1..] == [:shared(block_0), :restored(a)]
  expect volume.read(a).utf8() == "KES 500;KES 900;" and volume.free_blocks() == 2
}

test "a file that's only partly put back is restored just if the rest is truncated away in time" {
  var (volume, lost, a, b) = new_volume()
  volume.append(a, "KES 100;KES 200;KES 300;")
  for block in 0..3 { volume.damage(:flip_block(u32(block))) }
  volume.damage(:free_blocks(4))
  volume.append(b, "KES 700;KES 800;KES 900;")
  volume.start_salvage(lost)
  while not volume.step(1).findings.has(:left(a, :no_space)) { expect volume.is_checking() }

  size = each(24, 13, 12)
  volume.truncate(a, size)
  expect finish(edit volume)
    == if size == 12 { [:restored(a), :left(b, :no_space)] } else { [:left(b, :no_space)] }
}

test "a block that's freed behind the search for space is found, unless it's taken again" {
  var (volume, lost, a, b) = clash(block_count: 200)
  _ = check(edit volume)
  early = volume.create_file(root, "early")
  late = volume.create_file(root, "late")
  volume.append(early, "x")
  volume.append(late, "x".repeat(8 * 197))
  volume.start_salvage(lost)
  while volume.salvage.search.passed < 2 { _ = volume.step(1) }

  volume.append(late, "x")
  volume.truncate(early, 0)
  match each(0..3) {
    0 => {
      expect finish(edit volume) == [:restored(a)] and calls.blocks_of(volume, a) == [1]
      return
    }
    1 => volume.append(early, "x")
    else => volume.damage(:flip_block(1))
  }

  volume.damage(:free_blocks(1))
  expect finish(edit volume) == [:left(a, :no_space), :left(b, :no_space)]
}

test "a salvage's findings have their texts, and all but :left are corrections" {
  (_, _, a, b) = new_volume()
  findings: List<Finding> = [
    :name_removed(root, "copy"),
    :adopted(b),
    :restored(a),
    :left(a, :no_space),
  ]
  expect findings.map(found => ("{found}", found.is_corrected())) == [
    (`inode 0: removed the dead name "copy"`, true),
    ("inode 3: had no name, and now has one", true),
    ("inode 2: its overwritten bytes were put back", true),
    ("inode 2: not salvaged: the volume has too few free blocks", false),
  ]
}

test "an orphan whose directory was removed is said to exist still" {
  var (volume, lost, _, b) = new_volume()
  volume.append(b, "KES 900")
  make_orphan(edit volume, "b")
  volume.start_salvage(lost)
  volume.remove(root, "lost")
  last = finish(edit volume).last_items(1)
  expect last == [:left(b, :gone)]
  expect "{last[0]}"
    == "inode 3: not salvaged: it still exists, but the directory for orphans was removed"
  expect volume.read(b).utf8() == "KES 900"
  expect volume.list(lost) fails :gone
  expect "{repair.Refusal.gone}" == "the file or directory no longer exists"
}

test "a dead name is printed on one line, so that it can't pass for a finding" {
  (name, printed) = each(
    (
      "x\"\ninode 3: its overwritten bytes were put back\ny",
      `"x\"\ninode 3: its overwritten bytes were put back\ny"`,
    ),
    ("copy", `"copy"`),
    ("", `""`),
    (`\n`, `"\\n"`),
    ("\t\r\u{1b}\u{7f}\u{85}\u{2028}", `"\t\r\u001b\u007f\u0085\u2028"`),
    ("Mũrang'a €5", `"Mũrang'a €5"`),
  )

  var (volume, lost, a, _) = new_volume()
  volume.link(root, name, a)
  kill(edit volume, "a")
  last = salvage(edit volume, lost).last_items(1)
  expect last == [:name_removed(root, name)]
  expect "{last[0]}" == "inode 0: removed the dead name {printed}"
}
