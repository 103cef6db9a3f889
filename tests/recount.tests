// The plain version of a check: it stops the world, and counts a name and a block at a time.

import ../repair { Volume }
import ../tables { Tables }

pub data Recount { links: List<Int>, owners: List<Int>, dead_names: Int = 0 }

pub fn recount(volume: Volume) -> Recount { recount_where(volume, (_, _) => true) }

// Counts the records whose inode and slot pass a test.
fn recount_where(volume: Volume, is_wanted: fn(Size, Size) -> Bool) -> Recount {
  var counts = Recount {
    links: List.filled(volume.tables.links.size, 0),
    owners: List.filled(volume.tables.free_map.block_count, 0),
  }

  counts.links[0] = 1
  for index, inode in volume.inodes.all {
    match inode {
      :vacant => {}
      :file(file) => for slot in 0..file.extents.size() {
        if not is_wanted(index, slot) { continue }
        run = file.extents.at(slot).run
        for n in 0..Int(run.count) { counts.owners[n + run.first] += 1 }
      }
      :directory(directory) => for slot, node in directory.entries.values() {
        if not is_wanted(index, slot) { continue }
        if volume.exists(node) { counts.links[node.index] += 1 } else { counts.dead_names += 1 }
      }
    }
  }

  counts
}

pub fn Recount.expect_in(self, found: Tables) {
  expect found.links == @links
  expect found.free_map.free_count == @owners.count(n => n == 0)

  var used = List.filled(found.free_map.used.size, u64(0)), shared = copy used
  for block, owners in @owners {
    if owners > 0 { used[block / 64] |= u64(1) << (block % 64) }
    if owners > 1 { shared[block / 64] |= u64(1) << (block % 64) }
  }

  expect found.free_map.used == used
  expect List.filled_by(used.size, word => found.free_map.shared_in(word)) == shared
}

// While a scan runs, its shadow tables hold each covered record once, and nothing else but the
// leftovers of a canceled one.
pub fn expect_exact_shadow(volume: Volume) {
  if volume.phase() is not :scanning { return }
  scan = volume.checker.scan
  covered = recount_where(volume, (inode, slot) => {
    (inode, slot) >= (scan.position.inode, scan.position.slot)
      or slot >= scan.first_new_slots.get(inode)
  })

  var shadow = copy volume.checker.spare
  for inode, edit links in shadow.links {
    if scan.leftovers.has_link(inode) { links = 0 }
  }

  for word in 0..shadow.free_map.used.size {
    if scan.leftovers.has_word(word) { shadow.free_map.clear_word(word) }
  }

  covered.expect_in(shadow)
  expect scan.dead_names == covered.dead_names
}

// Returns the reads that a scan of a quiet volume takes: one for each inode, name and run.
pub fn scan_length(volume: Volume) -> Int {
  volume.inodes.all.sum(inode => match inode {
    :vacant => 1
    :file(file) => 1 + file.extents.size()
    :directory(directory) => 1 + directory.entries.size
  })
}
