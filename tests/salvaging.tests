// Whole salvages among other calls, with each step held to the ticket's rules.

import random { Rng }
import ../repair { Finding, Geometry, Node, Volume, root }
import ./calls { Call }
import ./reading
import ./recount

// A volume, and what was written to each of its files.
data World { volume: Volume, written: Map<Node, List<u8>> = Map() }

fn World.make(edit self, call: Call) -> Bool {
  if calls.make(edit @volume, call) is not none { return false }
  @written = Map.of(calls.nodes(@volume).1, file => (file, @written.get(file) else []))
  if call is :append(file, bytes) { @written[file].extend(bytes) }
  if call is :truncate(file, size) { @written[file].truncate(size) }
  true
}

// Says whether a file reads. If it does, it has to give what was written.
fn World.reads(self, file: Node) -> Bool {
  bytes = @volume.read(file) catch :overwritten { return false }
  expect bytes == @written[file]
  true
}

fn World.act(edit self, edit rng: Rng, fault_rate: F64) {
  if rng.chance(fault_rate) { @volume.damage(calls.random_damage(edit rng, @volume)) }
  block = rng.below(@volume.tables.free_map.block_count)
  if rng.chance(fault_rate) and @volume.tables.free_map.is_used(block) {
    @volume.damage(:flip_block(u32(block)))
  }

  is_edit = rng.chance(0.5)
  _ = @make(
    if is_edit {
      reading.draw_call(edit rng, @volume)
    } else {
      calls.random_call(edit rng, @volume)
    }
  )
}

// Some are full and some have room. All but a few have every kind of harm.
fn harmed_world(edit rng: Rng) -> World {
  block_count = if rng.chance(0.3) { 130 } else { 1 + rng.below(24) }
  geometry = Geometry { inode_count: 10, block_count, block_size: 1 + rng.below(6) }
  var world = World { volume: Volume(geometry) }
  for n in 0..4 { _ = world.make(:create_file(root, "n{n}")) }
  for n in 0..4 {
    _ = world.make(:link(root, "copy {n}", world.volume.lookup(root, "n{n}")))
  }

  for _ in 0..100 { world.act(edit rng, 0.6) }
  world
}

fn all_names(volume: Volume) -> List<(Node, Text, Node)> {
  calls.nodes(volume).0
    .flat_map(directory => volume.list(directory).map(((name, node)) => (directory, name, node)))
}

// The limit that README.md gives.
fn read_limit(volume: Volume) -> Int {
  blocks = calls.nodes(volume).1.sum(file => calls.blocks_of(volume, file).size)
  words = volume.tables.free_map.block_count.ceil_div(64)
  3 * volume.inodes.all.size + all_names(volume).size + blocks + words
}

// Follows a salvage's last phase.
data Observer {
  lost: Node,
  reads_left: Int,
  is_faulty: Bool = false,
  reported: List<Finding> = [],

  // The files whose bytes a step has changed, and those that a step has made readable.
  changed: Set<Node> = Set(),
  mended: Set<Node> = Set(),
}

fn Observer.step(edit self, edit world: World, budget: Int) {
  before = world
  progress = world.volume.step(budget)
  @reads_left -= progress.reads
  expect 1 <= progress.reads <= budget and @reads_left >= 0
  expect calls.nodes(world.volume) == calls.nodes(before.volume)
  @expect_names(before.volume, world.volume, progress.findings)
  @expect_files(before, world, progress.reads)

  for finding in progress.findings {
    expect finding is :name_removed(_, _) or not @reported.has(finding)
    @reported.push(finding)
    match finding {
      :restored(file) => expect @is_faulty or (world.reads(file) and @changed.has(file))
      :left(_, :no_space) => expect @is_faulty or world.volume.free_blocks() == 0
      :left(_, :gone) => expect not world.volume.exists(@lost)
      :left(file, :name_taken) => _ = world.volume.lookup(@lost, "{file}")
      else => expect finding is :name_removed(_, _) | :adopted(_)
    }

    if finding is :left(file, _) { expect @true_excuses(world.volume, file).has("{finding}") }
  }

  if not @is_faulty { recount.recount(world.volume).expect_in(world.volume.tables) }
  if not @is_faulty and not world.volume.is_checking() { @expect_salvaged(world) }
}

// Returns each line that an operator could rightly be told about a file that was left.
fn Observer.true_excuses(self, volume: Volume, file: Node) -> List<Text> {
  has_directory = volume.exists(@lost)
  excuses = [
    ("the volume has too few free blocks", @is_faulty or volume.free_blocks() == 0),
    (
      "the directory already has that name",
      has_directory and volume.list(@lost).any(entry => entry.0 == "{file}"),
    ),
    (
      "it still exists, but the directory for orphans was removed",
      volume.exists(file) and not has_directory,
    ),
  ]

  excuses.filter(excuse => excuse.1).map(excuse => "{file}: not salvaged: {excuse.0}")
}

// The names change just as the findings say.
fn Observer.expect_names(self, before: Volume, after: Volume, findings: [Finding]) {
  var expected = all_names(before)
  for finding in findings {
    if finding is :name_removed(directory, name) {
      expect before.lookup(directory, name) fails :gone
      expected.retain(each => each.0 != directory or each.1 != name)
    } else if finding is :adopted(file) {
      expect before.link_count(file) == 0
      expected.push((@lost, "{file}", file))
    }
  }

  names = all_names(after)
  expect names.size == expected.size and names.all(name => expected.has(name))
}

fn Observer.expect_files(edit self, before: World, after: World, reads: Int) {
  (owners, new_owners) =
    (recount.recount(before.volume).owners, recount.recount(after.volume).owners)
  var moves = 0
  for file in after.written.keys() {
    (was, now) = (calls.blocks_of(before.volume, file), calls.blocks_of(after.volume, file))
    expect now.size == was.size and after.volume.size(file) == after.written[file].size
    for position, block in was {
      if now[position] == block { continue }
      moves += 1
      expect @is_faulty
        or (owners[block] > 1 and new_owners[block] > 0 and owners[now[position]] == 0)
    }

    if after.volume.read_unverified(file) != before.volume.read_unverified(file) {
      @changed.add(file)
    }

    if after.reads(file) and not before.reads(file) { @mended.add(file) }

    // Even after a new fault, a file can only be harmed through a block that has another owner.
    if before.reads(file) and not after.reads(file) {
      expect @is_faulty and (now != was or now.any(block => new_owners[block] > 1))
    }
  }

  expect moves <= reads
}

// Whatever harm remains is to a file that was reported as left.
fn Observer.expect_salvaged(self, world: World) {
  truth = recount.recount(world.volume)
  expect truth.dead_names == 0
  for file in world.written.keys() {
    if @mended.has(file) { expect @reported.has(:restored(file)) }
    if truth.links[file.index] == 0 {
      expect @reported.has(:left(file, :gone)) or @reported.has(:left(file, :name_taken))
    }

    if @reported.has(:left(file, :no_space)) { continue }
    expect world.reads(file)
      and calls.blocks_of(world.volume, file).all(block => truth.owners[block] == 1)
    expect not world.volume.blocks.originals.owners.any(owner => owner.inode == file.index)
  }

  if @reported.all(finding => finding.is_corrected()) {
    var checked = copy world.volume
    checked.start_check()
    while checked.is_checking() { expect checked.step(99).findings.is_empty() }
  }
}

test "a salvage keeps its rules among any calls, and any faults after its swap" (seed: u64) {
  var rng = random.new(seed), world = harmed_world(edit rng)
  for _ in 0..2 {
    fault_rate = if rng.chance(0.25) { 0.5 } else { 0.0 }
    calls_per_step = rng.below(4)
    lost = rng.choice(calls.nodes(world.volume).0) else root

    world.volume.start_salvage(lost)
    while world.volume.phase() is not :salvaging {
      world.act(edit rng, if world.volume.phase() is :scanning { 0.3 } else { fault_rate })
      _ = world.volume.step(rng.between(1, 9))
    }

    var observer = Observer {
      lost,
      reads_left: read_limit(world.volume),
      is_faulty: fault_rate > 0.0,
    }

    while world.volume.is_checking() {
      for _ in 0..calls_per_step { world.act(edit rng, fault_rate) }
      observer.step(edit world, rng.between(1, 4))
    }
  }
}

test "up to its last phase, a salvage goes exactly as a check does" (seed: u64) {
  var rng = random.new(seed), volume = calls.used_volume(edit rng, 0.3), checked = copy volume
  volume.start_salvage(root)
  checked.start_check()
  while checked.is_checking() {
    expect volume.phase() == checked.phase()
    call = calls.random_call(edit rng, volume)
    expect calls.make(edit volume, call) == calls.make(edit checked, call)
    budget = rng.between(1, 9)
    expect volume.step(budget) == checked.step(budget)
  }

  expect volume.phase() is :salvaging and volume.tables == checked.tables
  expect volume.inodes == checked.inodes and volume.blocks == checked.blocks
}

test "on a healthy volume, a salvage changes and reports nothing" (seed: u64) {
  var rng = random.new(seed), volume = calls.used_volume(edit rng, 0.0), unchecked = copy volume
  for _ in 0..300 {
    if not volume.is_checking() { volume.start_salvage(root) }
    call = calls.random_call(edit rng, volume)
    expect calls.make(edit volume, call) == calls.make(edit unchecked, call)
    expect volume.step(rng.between(1, 9)).findings.is_empty()
    expect volume.tables == unchecked.tables
  }

  expect volume.inodes == unchecked.inodes and volume.blocks == unchecked.blocks
}

// Tries every way to finish the salvage, a read at a time, with up to `calls_left` calls among
// them.
fn explore(take world: World, take observer: Observer, choices: [Call], calls_left: Int) {
  while world.volume.is_checking() {
    if calls_left > 0 {
      for call in choices {
        var branch = copy world
        if branch.make(call) { explore(branch, observer, choices, calls_left - 1) }
      }
    }

    observer.step(edit world, 1)
  }
}

test "every placing of two calls in a small salvage keeps the rules" {
  // With 3 blocks there's room for one move of the two.
  geometry = Geometry { inode_count: 4, block_count: each(3, 6), block_size: 2 }
  var world = World { volume: Volume(geometry) }
  for name in ["a", "b", "dead"] { _ = world.make(:create_file(root, name)) }
  [a, b, dead] = calls.nodes(world.volume).1 else panic("three files were created")
  _ = world.make(:append(a, [1, 2, 3]))
  _ = world.make(:link(root, "inode 1", dead))
  for block in 0..2 { world.volume.damage(:flip_block(u32(block))) }
  world.volume.damage(:free_blocks(2))
  world.volume.damage(:link_count(a, 2))
  world.volume.damage(:link_count(dead, 1))
  for call in [Call.append(b, [4, 5, 6]), :remove(root, "a"), :remove(root, "dead")] {
    expect world.make(call)
  }

  choices: List<Call> = [
    :append(a, [7, 8]),
    :append(b, [9]),
    :truncate(a, 1),
    :truncate(b, 2),
    :remove(root, "b"),
    :rename(root, "b", root, "inode 1"),
    :link(root, "kept", a),
    :discard(a),
    :create_file(root, "new"),
  ]

  world.volume.start_salvage(root)
  while world.volume.phase() is not :salvaging { _ = world.volume.step(9) }
  observer = Observer { lost: root, reads_left: read_limit(world.volume) }
  explore(world, observer, choices, 2)
}

test "names and blocks that are added faster than they're read don't make a salvage longer" {
  var volume = Volume(Geometry { inode_count: 1000, block_count: 10_000, block_size: 1 })
  directories = List.filled_by(10, n => volume.create_directory(root, "{n}"))
  files = directories.map(directory => volume.create_file(directory, "receipt"))
  volume.start_salvage(root)
  while volume.phase() is not :salvaging { _ = volume.step(99) }

  var reads_left = read_limit(volume) - 10_000.ceil_div(64)
  while volume.is_checking() {
    for n, file in files {
      volume.append(file, "xyz")
      _ = volume.create_file(directories[n], "{reads_left}")
    }

    reads_left -= volume.step(1).reads
    expect reads_left >= 0
  }
}
