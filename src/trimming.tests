import ./fixtures { stages_of }

// With only a few levels, generated notes are full of ties.
type FewLevels = lowest | low | high | highest
type BlockPlan { first: FewLevels, later: List<FewLevels> }
type NotePlan = List<BlockPlan> where it.size <= 6
type QueuePlan = List<NotePlan> where it.size <= 4

table level_of(level: FewLevels) -> u8 {
  :lowest  => 0
  :low     => 1
  :high    => 60
  :highest => 127
}

// Each stage's codes are its position, so that stages of the same rank can be told apart.
fn with_ranks(ranks: [u8]) -> Note {
  stages = List.filled_by(ranks.size, i => Stage(ranks[i], [u8.wrap(i), u8.wrap(i >> 8), 0]))

  sample_count = max(64 * ranks.count(rank => rank >= 128) - 5, 0)
  Note.of(9, 7, u32(sample_count), [stages]) else panic("the ranks are out of order")
}

fn planned(plan: NotePlan) -> Note {
  var ranks = List<u8>()
  for block in plan {
    ranks.push(128 + level_of(block.first))
    ranks.extend(block.later.first_items(8).map(level_of).sorted().reversed())
  }

  with_ranks(ranks)
}

fn ranks_of(note: Note) -> List<u8> { stages_of(note).map(stage => stage.rank()) }

// A size from the smallest that the queue can be, to a little more than it is.
fn size_between(queue: [Note], pick: u16) -> Int {
  smallest = queue.sum(note => note.min_size())
  smallest + Int(pick) % (queue.sum(note => note.size()) - smallest + 6)
}

// Cuts one stage at a time. It's the least helpful of those that end a block and don't begin it.
fn plain_trim(queue: [Note], max_size: Int) -> List<List<Stage>> {
  var left = queue.map(note => stages_of(note))
  while left.sum(stages => 16 + 4 * stages.size) > max_size {
    var candidates = List<(Int, Int)>()
    for n, stages in left {
      for i, stage in stages {
        ends_block = i + 1 == stages.size or stages[i + 1].rank() >= 128
        if ends_block and stage.rank() < 128 { candidates.push((n, i)) }
      }
    }

    (n, i) = candidates.min_by(((n, i)) => (left[n][i].rank(), -n, -i)) else panic("nothing to cut")
    _ = left[n].remove(i)
  }

  left
}

test "the least helpful stages go first, and the later of two equal ones" {
  var note = with_ranks([200, 50, 40, 130, 60, 40, 10])
  note.trim(43)
  expect ranks_of(note) == [200, 50, 40, 130, 60, 40]
  note.trim(36)
  expect ranks_of(note) == [200, 50, 40, 130, 60]
  note.trim(28)
  expect ranks_of(note) == [200, 130, 60]
  note.trim(24)
  expect ranks_of(note) == [200, 130]
}

test "a queue's bytes go to the notes that they help most" {
  var queue: List<Note> = [with_ranks([200, 30, 20]), with_ranks([128, 90, 80, 30]), with_ranks([])]
  trim_queue(edit queue, 3 * 16 + 5 * 4)
  expect queue.map(ranks_of) == [[200, 30], [128, 90, 80], []]
}

test "a size that the first stages don't fit in changes nothing" {
  original = with_ranks([200, 50, 130, 60])
  var queue: List<Note> = [original, original]
  expect queue[0].trim(each(Int.min_value(), 0, 23)) fails NoRoom { min_size: 24 }
  expect trim_queue(edit queue, each(Int.min_value(), 0, 47)) fails NoRoom { min_size: 48 }
  expect queue == [original, original]
}

test "what already fits is left alone" {
  original = with_ranks([200, 50, 0])
  var queue: List<Note> = [original]
  trim_queue(edit queue, each(28, Int.max_value()))
  trim_queue(edit queue[..0], 0)
  expect queue == [original]
}

test "trimming a note matches a plain version" (plan: NotePlan, pick: u16) {
  original = planned(plan)
  max_size = size_between([original], pick)
  var note = copy original
  note.trim(max_size)
  expect stages_of(note) == plain_trim([original], max_size)[0]
  expect note.to_bytes()[..12] == original.to_bytes()[..12]
}

test "trimming a queue matches a plain version" (plans: QueuePlan, pick: u16) {
  original = plans.map(planned)
  max_size = size_between(original, pick)
  var queue = copy original
  trim_queue(edit queue, max_size)
  expect queue.map(note => stages_of(note)) == plain_trim(original, max_size)
  expect queue.sum(note => note.to_bytes().size) <= max_size
  for n, note in queue {
    expect note.to_bytes()[..12] == original[n].to_bytes()[..12]
    expect Note.from_bytes(note.to_bytes()) == note
  }
}

test "two relays give the same bytes as the narrower one alone" (plan: NotePlan, a: u16, b: u16) {
  var once = planned(plan), twice = planned(plan)
  (first, second) = (size_between([once], a), size_between([once], b))
  once.trim(min(first, second))
  twice.trim(first)
  twice = Note.from_bytes(twice.to_bytes())
  twice.trim(second)
  expect twice.to_bytes() == once.to_bytes()
}

test "a note trimmed in a queue is that note trimmed alone" (plans: QueuePlan, pick: u16) {
  var queue = plans.map(planned)
  trim_queue(edit queue, size_between(queue, pick))
  for n, note in queue {
    var alone = planned(plans[n])
    alone.trim(note.size())
    expect alone == note
  }
}

test "the guess at a cutoff's level is close" {
  note = with_ranks([u8(200)] + List.filled_by(100, i => u8(100 - i)))
  expect (guess_level(List.filled(100, note), 100 * 41) - 60).abs() <= 1
}
