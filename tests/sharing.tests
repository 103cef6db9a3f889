// Several cores share one volume behind a lock, which a step holds just as any other call does.

import cores
import ../repair { Geometry, Node, Volume, root }
import ./recount

locked port Store = Volume {
  append,
  create_directory,
  create_file,
  damage,
  free_blocks,
  is_checking,
  link,
  link_count,
  lookup,
  read,
  remove,
  rename,
  start_check,
  step,
}

fn run_till(till: Int, day: Node) {
  inbox = Store.create_directory(root, "till {till}")
  for n in 0..4 {
    draft = Store.create_file(inbox, "draft")
    Store.append(draft, "KES {till}{n}")
    Store.link(root, "copy {till}", draft)
    Store.rename(inbox, "draft", day, "{till}")
    Store.remove(root, "copy {till}")
  }
}

fn run_check() -> List<Text> {
  var report = List<Text>()
  Store.start_check()
  while Store.is_checking() {
    report.append(Store.step(1).findings.map(found => "{found}"))
  }

  report
}

test "three tills and a checker run at the same time" {
  var volume = Volume(Geometry { inode_count: 16, block_count: 32, block_size: 4 })
  day = volume.create_directory(root, "day")
  volume.damage(:link_count(day, 5))
  simulate(only: [], () => with Store = copy volume {
    reports = cores.map([0, 1, 2, 3], job => {
      if job == 0 { return run_check() }
      run_till(job, day)
      List<Text>()
    })

    expect reports[0] == ["inode 1: link count was 5, now 1"]
    expect run_check().is_empty() and Store.free_blocks() == 32 - 3 * 2
    for till in 1..=3 {
      receipt = Store.lookup(day, "{till}")
      expect Store.read(receipt) == "KES {till}3".bytes and Store.link_count(receipt) == 1
    }
  })
}
