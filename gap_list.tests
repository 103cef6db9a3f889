import random

test "a gap list agrees with a plain one, wherever it's edited" (seed: u64) {
  var rng = random.new(seed), list = GapList<Int>(), model = List<Int>()
  for item in 0..300 {
    index = rng.below(model.size + 1)
    match rng.below(if index < model.size { 7 } else { 5 }) {
      0 => expect list.pop() == model.pop()
      1 => {
        list.push(item)
        model.push(item)
      }
      2..=4 => {
        _ = list.insert(index, item)
        model.insert(index, item)
      }
      5 => {
        _ = list.remove(index)
        model.remove(index)
      }
      else => {
        list.set(index, item)
        model[index] = item
      }
    }

    expect list.size() == model.size and list.last() == model.last()
    for at in 0..=model.size { expect list.get(at) == model.get(at) }
    first = model.first_items(index)
    expect list.partition_point(each => first.has(each)) == first.size
  }
}
