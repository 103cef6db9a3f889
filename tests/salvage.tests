// What a salvage does about each kind of harm.

import ../repair { Finding, Geometry, Node, Phase, Volume, root }

// Returns a new volume, its directory lost, and its empty files a and b.
fn new_volume(block_count: Int = 4) -> (Volume, Node, Node, Node) {
  var volume = Volume(Geometry { inode_count: 8, block_count, block_size: 8 })
  lost = volume.create_directory(root, "lost")
  a = volume.create_file(root, "a")
  b = volume.create_file(root, "b")
  (volume, lost, a, b)
}

fn finish(edit volume: Volume) -> List<Finding> {
  var report = List<Finding>()
  while volume.is_checking() { report.append(volume.step(3).findings) }
  report
}

fn check(edit volume: Volume) -> List<Finding> {
  volume.start_check()
  finish(edit volume)
}

fn salvage(edit volume: Volume, lost: Node) -> List<Finding> {
  volume.start_salvage(lost)
  finish(edit volume)
}

fn step_to(edit volume: Volume, phase: Phase) {
  while volume.phase() != phase { _ = volume.step(1) }
}

fn names_in(volume: Volume, directory: Node) -> List<Text> {
  volume.list(directory).map(entry => entry.0).sorted()
}

// Frees a file, by removing a name of its in the root, and leaves its other names dead.
fn kill(edit volume: Volume, name: Str) {
  volume.damage(:link_count(volume.lookup(root, name), 1))
  volume.remove(root, name)
}

test "a salvage is a check and then one more phase, and nothing else can start meanwhile" {
  var (volume, lost, a, _) = new_volume()
  var phases = List<Phase>()
  volume.start_salvage(lost)
  while volume.is_checking() {
    phases.push_unique(volume.phase())
    expect volume.start_check() fails :check_running
    for node in [lost, a] { expect volume.start_salvage(node) fails :check_running }
    expect volume.step(1).findings.is_empty()
  }

  expect phases == [:scanning, :reporting, :salvaging]

  volume.start_check()
  while volume.is_checking() {
    expect volume.phase() != :salvaging
    expect volume.start_salvage(lost) fails :check_running
    _ = volume.step(1)
  }
}

test "a salvage needs a directory" {
  var (volume, lost, a, _) = new_volume()
  volume.remove(root, "lost")
  expect volume.start_salvage(lost) fails :gone
  expect volume.start_salvage(a) fails :not_a_directory
  expect not volume.is_checking()
}

test "a dead name is removed, and the file that reuses its inode is left alone" {
  var (volume, lost, a, _) = new_volume()
  volume.link(root, "copy", a)
  kill(edit volume, "a")
  c = volume.create_file(root, "c")
  expect salvage(edit volume, lost) == [:dead_names(1), :name_removed(root, "copy")]
  expect names_in(volume, root) == ["b", "c", "lost"] and volume.link_count(c) == 1
  expect check(edit volume).is_empty()
}

test "a dead name is found wherever a removal moves it" {
  var (volume, lost, a, b) = new_volume()
  for n in 0..3 { volume.link(root, "live {n}", b) }
  for n in 0..3 { volume.link(root, "dead {n}", a) }
  kill(edit volume, "a")
  volume.start_salvage(lost)
  step_to(edit volume, :salvaging)
  _ = volume.step(each(1..10))
  for n in 0..3 { volume.remove(root, "live {n}") }
  volume.link(root, "new", b)
  _ = finish(edit volume)
  expect names_in(volume, root) == ["b", "lost", "new"]
}

expect "{Finding.name_removed(root, "copy")}" == `inode 0: removed the dead name "copy"`
expect Finding.name_removed(root, "copy").is_corrected()
