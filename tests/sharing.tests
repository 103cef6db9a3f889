// Several cores share one volume behind a lock, which a step holds just as any other call does.

import cores
import ../repair { Geometry, Node, Volume, root }

locked port Store = Volume {
  append,
  cancel,
  create_directory,
  create_file,
  damage,
  free_blocks,
  is_checking,
  link,
  link_count,
  lookup,
  read,
  remove,
  rename,
  start_check,
  start_salvage,
  step,
}

fn run_till(till: Int, day: Node) {
  inbox = Store.create_directory(root, "till {till}")
  for n in 0..4 {
    draft = Store.create_file(inbox, "draft")
    Store.append(draft, "KES {till}{n}")
    Store.link(root, "copy {till}", draft)
    Store.rename(inbox, "draft", day, "{till}")
    Store.remove(root, "copy {till}")
  }
}

fn run_check() -> List<Text> {
  Store.start_check()
  finish()
}

fn finish() -> List<Text> {
  var report = List<Text>()
  while Store.is_checking() {
    report.append(Store.step(1).findings.map(found => "{found}"))
  }

  report
}

test "three tills and a checker run at the same time" {
  var volume = Volume(Geometry { inode_count: 16, block_count: 32, block_size: 4 })
  day = volume.create_directory(root, "day")
  volume.damage(:link_count(day, 5))
  simulate(only: [], () => with Store = copy volume {
    reports = cores.map([0, 1, 2, 3], job => {
      if job == 0 { return run_check() }
      run_till(job, day)
      List<Text>()
    })

    expect reports[0] == ["inode 1: link count was 5, now 1"]
    expect run_check().is_empty() and Store.free_blocks() == 32 - 3 * 2
    for till in 1..=3 {
      receipt = Store.lookup(day, "{till}")
      expect Store.read(receipt) == "KES {till}3".bytes and Store.link_count(receipt) == 1
    }
  })
}

test "an operator cancels while two tills and a checker run" {
  var volume = Volume(Geometry { inode_count: 16, block_count: 32, block_size: 4 })
  day = volume.create_directory(root, "day")
  volume.damage(:link_count(day, 5))
  simulate(only: [], () => with Store = copy volume {
    reports = cores.map([0, 1, 2, 3], job => {
      if job == 0 { return run_check() + run_check() }
      if job == 3 { Store.cancel() } else { run_till(job, day) }
      List<Text>()
    })

    // Whichever check gets to its swap first has to report the correction.
    expect reports[0] == ["inode 1: link count was 5, now 1"]
    expect run_check().is_empty() and Store.free_blocks() == 32 - 2 * 2
    for till in 1..=2 {
      expect Store.read(Store.lookup(day, "{till}")) == "KES {till}3".bytes
    }
  })
}

test "three tills and a salvage run at the same time" {
  var volume = Volume(Geometry { inode_count: 16, block_count: 32, block_size: 4 })
  day = volume.create_directory(root, "day")
  a = volume.create_file(root, "a")
  b = volume.create_file(root, "b")
  volume.append(a, "KES 500")
  volume.damage(:flip_block(1))
  volume.append(b, "900")
  volume.damage(:link_count(b, 2))
  volume.remove(root, "b")
  simulate(only: [], () => with Store = copy volume {
    Store.start_salvage(day)
    reports = cores.map([0, 1, 2, 3], job => {
      if job == 0 { return finish() }
      run_till(job, day)
      List<Text>()
    })

    expect reports[0].last_items(2)
      == ["inode 2: its overwritten bytes were put back", "inode 3: had no name, and now has one"]
    expect run_check().is_empty() and Store.free_blocks() == 32 - 3 * 2 - 3
    expect Store.read(a).utf8() == "KES 500"
      and Store.read(Store.lookup(day, "inode 3")).utf8() == "900"
    for till in 1..=3 {
      expect Store.read(Store.lookup(day, "{till}")) == "KES {till}3".bytes
    }
  })
}
