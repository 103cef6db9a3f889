// Whole checks among other calls, against what a stop-the-world recount says that they should find.

import random
import ../repair { Finding, Geometry, Mismatch, Node, Run, Volume, root }
import ./calls { Call }
import ./recount { expect_exact_shadow }

fn block_run(block: Int) -> Run { Run { first: u32(block), count: 1 } }

// Returns all that's wrong with a volume now, a block at a time.
fn true_findings(volume: Volume) -> List<Finding> {
  truth = recount.recount(volume)
  var found = List<Finding>()
  for index, inode in volume.inodes.all {
    node = volume.inodes.node_at(index)
    count = Mismatch { recorded: volume.tables.links[index], actual: truth.links[index] }
    if count.recorded != count.actual { found.push(:link_count(node, count)) }
    if count.actual == 0 and inode is :file(_) { found.push(:orphan(node)) }
  }

  for block, owners in truth.owners {
    is_used = volume.tables.free_map.is_used(block)
    if owners > 0 and not is_used { found.push(:marked_free(block_run(block))) }
    if owners == 0 and is_used { found.push(:leaked(block_run(block))) }
    if owners > 1 { found.push(:shared(block_run(block))) }
  }

  total = Mismatch { recorded: volume.free_blocks(), actual: truth.owners.count(n => n == 0) }
  if total.recorded != total.actual { found.push(:free_blocks(total)) }
  if truth.dead_names > 0 { found.push(:dead_names(truth.dead_names)) }
  found
}

fn blocks_of(run: Run) -> List<Run> { List.filled_by(run.count, n => block_run(n + run.first)) }

// Puts findings in a form that doesn't depend on their order, or on how blocks were grouped.
fn canonical(findings: [Finding]) -> List<Text> {
  singly = findings.flat_map(finding => match finding {
    :marked_free(run) => blocks_of(run).map(block => Finding.marked_free(block))
    :leaked(run) => blocks_of(run).map(block => Finding.leaked(block))
    :shared(run) => blocks_of(run).map(block => Finding.shared(block))
    else => List.filled(1, finding)
  })

  singly.map(finding => "{finding}").sorted()
}

// Follows one check, and holds each of its steps to the rules.
data Observer { reported: List<Finding> = [], expected: List<Finding> = [] }

fn Observer.step(edit self, edit volume: Volume, budget: Int) {
  before = volume
  progress = volume.step(budget)
  @reported.append(progress.findings)
  expect 1 <= progress.reads <= budget
  expect volume.inodes == before.inodes and volume.blocks == before.blocks
  expect_exact_shadow(volume)

  if before.phase() is :scanning and volume.phase() is :reporting {
    @expected = true_findings(before)
    recount.recount(volume).expect_in(volume.tables)
  } else {
    expect volume.tables == before.tables
  }

  if volume.phase() is :idle { expect canonical(@reported) == canonical(@expected) }
}

fn check(edit volume: Volume) -> List<Finding> {
  var observer = Observer {}
  volume.start_check()
  while volume.is_checking() { observer.step(edit volume, 9) }
  observer.reported
}

test "a check reports just what was wrong at the swap, and leaves the tables right" (seed: u64) {
  var rng = random.new(seed), volume = calls.used_volume(edit rng, 0.3)
  for _ in 0..4 {
    // Faults may go on arriving during the check.
    fault_rate = if rng.chance(0.5) { 0.3 } else { 0.0 }
    var observer = Observer {}
    volume.start_check()
    while volume.is_checking() {
      for _ in 0..rng.below(8) { calls.act(edit rng, edit volume, fault_rate) }
      observer.step(edit volume, rng.between(1, 4))
    }

    if fault_rate == 0.0 { recount.recount(volume).expect_in(volume.tables) }
  }
}

test "a check keeps the rules in any geometry, beside calls on another volume's nodes" (seed: u64) {
  var rng = random.new(seed)
  other = calls.used_volume(edit rng, 0.0)
  block_counts = [0, 1, 63, 64, 65, 128, 129]
  var volume = Volume(Geometry {
    inode_count: 1 + rng.below(8),
    block_count: block_counts[rng.below(block_counts.size)],
    block_size: 1 + rng.below(9),
  })

  for _ in 0..4 {
    var observer = Observer {}
    volume.start_check()
    while volume.is_checking() {
      for _ in 0..rng.below(8) { calls.act(edit rng, edit volume, 0.3) }
      _ = calls.make(edit volume, calls.random_call(edit rng, other))
      observer.step(edit volume, rng.between(1, 4))
    }
  }
}

test "the next check repeats just the findings that weren't corrected" (seed: u64) {
  var rng = random.new(seed), volume = calls.used_volume(edit rng, 0.3)
  first = check(edit volume)
  expect check(edit volume) == first.filter(finding => not finding.is_corrected())
}

test "a healthy volume draws no complaint, and its calls go as they would unchecked" (seed: u64) {
  var rng = random.new(seed), volume = calls.used_volume(edit rng, 0.0), unchecked = copy volume
  for _ in 0..400 {
    if not volume.is_checking() { volume.start_check() }
    call = calls.random_call(edit rng, volume)
    expect calls.make(edit volume, call) == calls.make(edit unchecked, call)
    if rng.chance(0.5) { expect volume.step(rng.between(1, 4)).findings.is_empty() }
    expect volume.tables == unchecked.tables
  }

  expect volume.inodes == unchecked.inodes and volume.blocks == unchecked.blocks
}

// Returns a full volume of two directories and two files, and calls that cross it in each
// direction. One file has two names, and the other has two runs.
fn small_world() -> (Volume, List<Call>) {
  var volume = Volume(Geometry { inode_count: 4, block_count: 4, block_size: 1 })
  a = volume.create_file(root, "a")
  day = volume.create_directory(root, "day")
  b = volume.create_file(day, "b")
  volume.link(day, "a", a)
  for file in [b, a, b] { volume.append(file, "x") }
  choices: List<Call> = [
    :rename(root, "a", day, "c"),
    :rename(day, "b", root, "b"),
    :rename(day, "b", root, "a"),
    :link(root, "c", b),
    :remove(root, "a"),
    :remove(day, "a"),
    :remove(day, "b"),
    :create_file(day, "c"),
    :append(a, [1]),
    :truncate(b, 0),
  ]

  (volume, choices)
}

// Tries every way to finish the check, a read at a time, with up to `calls_left` calls among them.
fn explore(take volume: Volume, take observer: Observer, choices: [Call], calls_left: Int) {
  while volume.is_checking() {
    if calls_left > 0 {
      for call in choices {
        var branch = copy volume
        if calls.make(edit branch, call) is none {
          explore(branch, observer, choices, calls_left - 1)
        }
      }
    }

    observer.step(edit volume, 1)
  }

  recount.recount(volume).expect_in(volume.tables)
}

test "every placing of two calls in a small check keeps the rules" {
  var (volume, choices) = small_world()
  a = volume.lookup(root, "a")
  match each(0..5) {
    0 => {}
    1 => volume.damage(:link_count(a, 1))
    2 => volume.damage(:link_count(volume.lookup(volume.lookup(root, "day"), "b"), 2))
    3 => volume.damage(:flip_block(0))
    else => volume.damage(:flip_block(3))
  }

  volume.start_check()
  explore(volume, Observer {}, choices, 2)
}

test "a check keeps the rules wherever the last was canceled, with a call before and during it" {
  var (volume, choices) = small_world()
  if each(false, true) { volume.damage(:link_count(volume.lookup(root, "a"), 1)) }
  volume.start_check()
  for _ in 0..each(0..=recount.scan_length(volume)) { _ = volume.step(1) }
  volume.cancel()
  _ = calls.make(edit volume, choices[each(0..choices.size)])
  volume.start_check()
  explore(volume, Observer {}, choices, 1)
}

test "every placing of three calls on an orphan in a small check keeps the rules" {
  var volume = Volume(Geometry { inode_count: 3, block_count: 3, block_size: 1 })
  orphan = volume.create_file(root, "a")
  day = volume.create_directory(root, "day")
  volume.append(orphan, "x")
  volume.damage(:link_count(orphan, 2))
  volume.remove(root, "a")

  // It can be discarded before the swap only if its count is already right.
  volume.damage(:link_count(orphan, each(0, 1)))
  choices: List<Call> = [
    :link(root, "found", orphan),
    :link(day, "found", orphan),
    :remove(day, "found"),
    :append(orphan, [1]),
    :truncate(orphan, 0),
    :discard(orphan),
    :create_file(root, "new"),
  ]

  volume.start_check()
  explore(volume, Observer {}, choices, 3)
}

test "a huge directory and a scattered file are read a few records at a time" {
  var volume = Volume(Geometry { inode_count: 3, block_count: 2000, block_size: 1 })
  a = volume.create_file(root, "a")
  b = volume.create_file(root, "b")
  for n in 0..1000 {
    volume.link(root, "{n}", a)
    for file in [a, b] { volume.append(file, "x") }
  }

  // This measures a step by what it adds to the shadow tables, and not by the reads that it admits.
  volume.start_check()
  var counted = 1, steps = 0
  while volume.phase() is :scanning {
    _ = volume.step(5)
    steps += 1
    shadow = volume.checker.spare
    now = shadow.links.sum() + 2000 - shadow.free_map.free_count
    expect now - counted <= 5
    counted = now
  }

  // There are 3 inodes, 1,002 names and 2,000 runs, and then the swap.
  expect steps == 3005 / 5 + 1
}
