// The interpreter's lists. They're kept as runs of equal items, so one can be 2^60 items long.
data Run { item: Int, times: Int }

pub type Items { runs: List<Run> = [], pub readonly size: Int = 0 }

pub fn of(items: [Int]) -> Items {
  var list = Items {}
  for item in items { list.add(item, 1) }
  list
}

pub fn filled(size: Int, item: Int) -> Items {
  var list = Items {}
  list.add(item, size)
  list
}

pub fn Items.add(edit self, item: Int, times: Int) {
  if times <= 0 { return }
  @size += times
  if @runs.last() is some(last) and last.item == item {
    @runs[@runs.size - 1].times += times
  } else {
    @runs.push(Run { item, times })
  }
}

fn of_runs(runs: [Run]) -> Items {
  var list = Items {}
  for run in runs { list.add(run.item, run.times) }
  list
}

// How much work it is to go through the list here.
pub fn Items.run_count(self) -> Int { @runs.size }

pub fn Items.join(self, other: Items) -> Items { of_runs(@runs + other.runs) }

pub fn Items.sorted(self) -> Items { of_runs(@runs.sorted_by(run => run.item)) }

pub fn Items.reversed(self) -> Items { of_runs(@runs.reversed()) }

pub fn Items.slice(self, from: Int, to: Int) -> Items {
  var list = Items {}, start = 0
  for run in @runs {
    list.add(run.item, min(start + run.times, to) - max(start, from))
    start += run.times
  }

  list
}

pub fn Items.get(self, at: Int) -> Int? {
  if 0 <= at < @size { @slice(at, at + 1).runs[0].item } else { none }
}

pub fn Items.count(self, is_counted: fn(Int) -> Bool) -> Int {
  @runs.sum(run => if is_counted(run.item) { run.times } else { 0 })
}

// Returns none if it's beyond an Int.
pub fn Items.sum(self) -> Int? { Int.of(@runs.sum(run => i128(run.item) * run.times)) }

pub fn Items.list(self) -> List<Int> { @runs.flat_map(run => List.filled(run.times, run.item)) }

type Bit = Int where 0 <= it <= 1

test "runs behave as a plain list does" (bits: List<Bit>, first: u8, second: u8) {
  plain = bits.map(bit => Int(bit))
  to = first % (plain.size + 1)
  from = second % (to + 1)
  expect of(plain).slice(from, to).list() == plain[from..to]
  expect of(plain[..to]).join(of(plain[to..])) == of(plain)
  expect of(plain).get(to) == plain.get(to)
  expect of(plain).sorted().reversed().list() == plain.sorted().reversed()
  expect of(plain).sum() == plain.sum() and of(plain).count(bit => bit == 1) == plain.sum()
}
