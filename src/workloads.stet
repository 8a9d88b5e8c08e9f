// Decides whether a pass over a queue is worth every core, and makes the pass.

import parallel

// A pass over fewer bytes is done before other cores could wake up to help.
pub const large_queue_size = 256 * 1024

// A large one gets every core, and a small one only the caller's.
pub type Workload = small | large

pub fn Workload.of_bytes(size: Int) -> Workload {
  if size >= large_queue_size { :large } else { :small }
}

pub inline fn Workload.filled_by<T>(self, count: Size, make: pure fn(Int) -> T) -> List<T> {
  match self {
    :small => List.filled_by(count, make)
    :large => parallel.filled_by(count, make)
  }
}

pub inline fn Workload.edit_each<T>(self, edit items: [T], change: pure fn(Int, edit T)) {
  match self {
    :small => for i in 0..items.size { change(i, edit items[i]) }
    :large => items.parallel_each(change)
  }
}
