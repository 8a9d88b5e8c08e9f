import random
import ../tests/odd_queues { OddQueue }
import ./fixtures { stages_of }
import ./workloads { large_queue_size }

// With only a few levels, generated notes are full of ties.
type FewLevels = lowest | low | high | highest
type BlockPlan { first: FewLevels, later: List<FewLevels> }
type NotePlan = List<BlockPlan> where it.size <= 6
type QueuePlan = List<NotePlan> where it.size <= 4

table level_of(level: FewLevels) -> u8 {
  :lowest  => 0
  :low     => 1
  :high    => 60
  :highest => 127
}

// Each stage's codes are its position, so that stages of the same rank can be told apart.
fn with_ranks(ranks: [u8]) -> Note {
  stages = List.filled_by(ranks.size, i => Stage(ranks[i], [u8.wrap(i), u8.wrap(i >> 8), 0]))

  sample_count = max(64 * ranks.count(rank => rank >= 128) - 5, 0)
  Note.of(9, 7, u32(sample_count), [stages]) else panic("the ranks are out of order")
}

fn planned(plan: NotePlan) -> Note {
  var ranks = List<u8>()
  for block in plan {
    ranks.push(128 + level_of(block.first))
    ranks.extend(block.later.first_items(8).map(level_of).sorted().reversed())
  }

  with_ranks(ranks)
}

fn ranks_of(note: Note) -> List<u8> { stages_of(note).map(stage => stage.rank()) }

// A size from the smallest that the queue can be, to a little more than it is.
fn size_between(queue: [Note], pick: u16) -> Int {
  smallest = queue.sum(note => note.min_size())
  smallest + Int(pick) % (queue.sum(note => note.size()) - smallest + 6)
}

// Cuts one stage at a time. It's the least helpful of those that end a block and don't begin it.
fn plain_trim(queue: [Note], max_size: Int) -> List<List<Stage>> {
  var left = queue.map(note => stages_of(note))
  while left.sum(stages => 16 + 4 * stages.size) > max_size {
    var candidates = List<(Int, Int)>()
    for n, stages in left {
      for i, stage in stages {
        ends_block = i + 1 == stages.size or stages[i + 1].rank() >= 128
        if ends_block and stage.rank() < 128 { candidates.push((n, i)) }
      }
    }

    (n, i) = candidates.min_by(((n, i)) => (left[n][i].rank(), -n, -i)) else panic("nothing to cut")
    _ = left[n].remove(i)
  }

  left
}

test "the least helpful stages go first, and the later of two equal ones" {
  var note = with_ranks([200, 50, 40, 130, 60, 40, 10])
  note.trim(43)
  expect ranks_of(note) == [200, 50, 40, 130, 60, 40]
  note.trim(36)
  expect ranks_of(note) == [200, 50, 40, 130, 60]
  note.trim(28)
  expect ranks_of(note) == [200, 130, 60]
  note.trim(24)
  expect ranks_of(note) == [200, 130]
}

test "a queue's bytes go to the notes that they help most" {
  var queue: List<Note> = [with_ranks([200, 30, 20]), with_ranks([128, 90, 80, 30]), with_ranks([])]
  trim_queue(edit queue, 3 * 16 + 5 * 4)
  expect queue.map(ranks_of) == [[200, 30], [128, 90, 80], []]
}

test "a size that the first stages don't fit in changes nothing" {
  original = with_ranks([200, 50, 130, 60])
  var queue: List<Note> = [original, original]
  expect queue[0].trim(each(Int.min_value(), 0, 23)) fails NoRoom { min_size: 24 }
  expect trim_queue(edit queue, each(Int.min_value(), 0, 47)) fails NoRoom { min_size: 48 }
  expect queue == [original, original]
}

test "what already fits is left alone" {
  original = with_ranks([200, 50, 0])
  var queue: List<Note> = [original]
  trim_queue(edit queue, each(28, Int.max_value()))
  trim_queue(edit queue[..0], 0)
  expect queue == [original]
}

test "trimming a note matches a plain version" (plan: NotePlan, pick: u16) {
  original = planned(plan)
  max_size = size_between([original], pick)
  var note = copy original
  note.trim(max_size)
  expect stages_of(note) == plain_trim([original], max_size)[0]
  expect note.to_bytes()[..12] == original.to_bytes()[..12]
}

test "trimming a queue matches a plain version" (plans: QueuePlan, pick: u16) {
  original = plans.map(planned)
  max_size = size_between(original, pick)
  var queue = copy original
  trim_queue(edit queue, max_size)
  expect queue.map(note => stages_of(note)) == plain_trim(original, max_size)
  expect queue.sum(note => note.to_bytes().size) <= max_size
  for n, note in queue {
    expect note.to_bytes()[..12] == original[n].to_bytes()[..12]
    expect Note.from_bytes(note.to_bytes()) == note
  }
}

test "two relays give the same bytes as the narrower one alone" (plan: NotePlan, a: u16, b: u16) {
  var once = planned(plan), twice = planned(plan)
  (first, second) = (size_between([once], a), size_between([once], b))
  once.trim(min(first, second))
  twice.trim(first)
  twice = Note.from_bytes(twice.to_bytes())
  twice.trim(second)
  expect twice.to_bytes() == once.to_bytes()
}

test "a note trimmed in a queue is that note trimmed alone" (plans: QueuePlan, pick: u16) {
  var queue = plans.map(planned)
  trim_queue(edit queue, size_between(queue, pick))
  for n, note in queue {
    var alone = planned(plans[n])
    alone.trim(note.size())
    expect alone == note
  }
}

test "the guess at a cutoff's level is close" {
  note = with_ranks([u8(200)] + List.filled_by(100, i => u8(100 - i)))
  expect (guess_level(List.filled(100, note), 100 * 41) - 60).abs() <= 1
}

fn expect_plain_bytes(waiting: [List<u8>], notes: [Note], max_size: Int) {
  var queue = copy notes
  trim_queue(edit queue, max_size)
  expect queue.map(note => note.to_bytes()) == odd_queues.plain_trim(waiting, max_size)
}

test "an odd, large queue is trimmed as a plain version does it" {
  waiting = each(OddQueue.all).waiting()
  queue = waiting.map(bytes => Note.from_bytes(bytes))
  size = queue.sum(note => note.size())
  expect size >= large_queue_size
  for max_size in odd_queues.sizes_to_try(queue.sum(note => note.min_size()), size) {
    expect_plain_bytes(waiting, queue, max_size)
  }
}

// If the guess comes to sample other rows, those two queues have to change with it.
test "the queues that are made to mislead the guess do" {
  (odd, guess) = each((OddQueue.looks_too_helpful, 127), (OddQueue.looks_too_unhelpful, 0))
  expect guess_level(odd.waiting().map(bytes => Note.from_bytes(bytes)), 30_000) == guess
}

test "a queue of any notes that's only just large, or not quite, matches too" (seed: u16) {
  var rng = random.new(seed), waiting = List<List<u8>>()
  lowest = rng.below(128)
  highest = min(lowest + [0, 1, 4, 127][rng.below(4)], 127)
  var left = large_queue_size + 4 * rng.between(-1, 2)
  while left > 0 {
    var count = rng.below([1, 3, 40, 9000][rng.below(4)])
    if left - 4 * count < 2 * 16 { count = (left - 16) / 4 }
    ranks = odd_queues.random_ranks(count, lowest, highest, edit rng)
    waiting.push(odd_queues.note_with(ranks, edit rng))
    left -= 16 + 4 * count
  }

  queue = waiting.map(bytes => Note.from_bytes(bytes))
  max_size = rng.between(queue.sum(note => note.min_size()), large_queue_size)
  expect_plain_bytes(waiting, queue, max_size)
}
