// Keeps the latest items of a series. A List or a Deque moves all of its items as it grows, which
// takes longer than a pulse can wait, so a Ring keeps them in small blocks.
import ./plans { Count }

const block_size = 256

pub type Ring<T> {
  capacity: Count,
  blocks: List<List<T>> = [],
  next: Int = 0,  // the position that the next item takes
}

pub fn new<T: Owned>(capacity: Count) -> Ring<T> { Ring { capacity } }

// Once it's full, the item replaces the oldest.
pub fn Ring.add(edit self, take item: T) {
  (block_index, slot) = (@next / block_size, @next % block_size)
  if block_index == @blocks.size { @blocks.push([]) }
  edit block = @blocks[block_index]
  if slot == block.size { block.push(item) } else { block[slot] = item }
  @next = (@next + 1) % @capacity
}

// The oldest item isn't always the first.
pub fn Ring.copy_to<T: Copy + Owned>(self, edit items: List<T>) {
  for block in @blocks { items.extend(block) }
}

test "it keeps the latest items, wherever they fall in its blocks" {
  capacity = each(1, 2, block_size - 1, block_size, block_size + 1, 2 * block_size + 7)
  var ring = new<Int>(capacity)
  for added in 0..3 * capacity {
    var kept = List<Int>()
    ring.copy_to(edit kept)
    size = min(added, capacity)
    expect kept.sorted() == List.filled_by(size, i => added - size + i)
    ring.add(added)
  }
}
