type Step = lower(u8, u8) | clear

test "limits agree with a plain list that's refilled to clear it" (steps: List<Step>) {
  var limits = Limits.new(4), plain = List.filled(4, no_limit)
  for step in steps {
    match step {
      :lower(pick, limit) => {
        inode = Int(pick) % 4
        limits.lower(inode, limit)
        plain[inode] = min(plain[inode], Int(limit))
      }
      :clear => {
        limits.clear()
        plain = List.filled(4, no_limit)
      }
    }

    for inode, limit in plain { expect limits.get(inode) == limit }
  }
}
