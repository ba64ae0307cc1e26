test "freed neighbors join up, and only a block can be freed" {
  var heap = Allocator.new(80, 128)
  expect [heap.allocate(16), heap.allocate(9), heap.allocate(0), heap.allocate(9)]
    == [80, 96, 112, none]
  expect heap.free(80) and heap.free(96)
  expect not heap.free(96) and not heap.free(113)
  expect heap.allocate(32) == 80
}

type Step = allocate(u8) | free(u8)

test "blocks never overlap, and one is refused only if it fits nowhere" (steps: List<Step>) {
  var heap = Allocator.new(0, 256), is_used = [false; 256], blocks = List<(Size, Size)>()
  for step in steps {
    match step {
      :allocate(number) => {
        size = Int(number % 80)
        needed = max(8, (size + 7) / 8 * 8)
        if heap.allocate(size) is some(address) {
          expect address % 8 == 0 and not is_used[address..address + needed].has(true)
          is_used[address..address + needed].fill(true)
          blocks.push((address, needed))
        } else {
          for start in 0..=256 - needed { expect is_used[start..start + needed].has(true) }
        }
      }
      :free(pick) => if not blocks.is_empty() {
        (address, size) = blocks.remove(Int(pick) % blocks.size)
        expect heap.free(address) and not heap.free(address)
        is_used[address..address + size].fill(false)
      }
    }
  }

  for (address, _) in blocks { expect heap.free(address) }
  expect heap.allocate(256) == 0
}
