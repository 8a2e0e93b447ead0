// Decides when the next item is launched. Nothing here can end a job, so a smaller size only means
// that finished jobs aren't replaced.

// Linux can't have more processes than this.
pub type Workers = Int where 1 <= it <= 4_194_304

// Items are known by their positions in the queue, and the first `launched` have had their turn.
pub type Pool {
  pub readonly capacity: Workers,
  pub readonly total: Size,
  pub readonly launched: Size = 0,
  pub readonly running: Size = 0,
}
  claim @running <= @capacity
  claim @launched <= @total

pub fn Pool.new(capacity: Workers, total: Size) -> Pool { Pool { capacity, total } }

pub fn Pool.has_waiting(self) -> Bool { @launched < @total }

// Returns the item to launch, if one is waiting and a pool of this size has room for it.
pub fn Pool.admit(edit self, size: Workers) -> Size? {
  require size <= @capacity
  claim (result is not none) == old (@running < size and @launched < @total)
  claim if result is some(item) {
    item == old @launched and @launched == item + 1 and @running == old @running + 1
  } else {
    self == old self
  }

  if @running >= size or not @has_waiting() { return none }
  @running += 1
  @launched += 1
  @launched - 1
}

// Takes back the item that was just admitted, which is then first in the queue again.
pub fn Pool.put_back(edit self) {
  require @running > 0 and @launched > 0

  @running -= 1
  @launched -= 1
}

pub fn Pool.finish(edit self) {
  require @running > 0

  // However the job ended, its item doesn't go back in the queue.
  claim @running == old @running - 1 and @launched == old @launched

  @running -= 1
}
