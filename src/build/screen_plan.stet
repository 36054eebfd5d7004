// Plans a diagram's root, which every file goes through. It offers many ways on, each to its own
// candidates, and is made to turn a file away from them as cheaply as it can.

import bitset { BitSet }
import ../format/lane { Lane }
import ../format/layout
import ../format/word { Word }
import ../signature { Offset }
import ./branch { Branch }
import ./candidates { Candidates, Rank }
import ./split { Split }

// A file that's in memory takes a way if it passes its filter, and one that's read on demand, if it
// gives one of the answers to its question.
pub data Way { ranks: List<Rank>, filter: Filter, question: PlannedQuestion }

// A real catalog has a long tail of offsets that only one or two formats use. Those get gates,
// since one comparison is quicker than a branch.
pub type Filter = branch(Branch) | gate(Word)

// It has a bit for each value of the byte at the offset.
pub data PlannedQuestion { offset: Offset, answers: [u64; 4] }

const most_gates_per_split = 4

// Returns the ways that fit in the room, most useful first. A candidate is in at most one.
pub fn choose_ways(candidates: Candidates, take splits: List<Split>, room: Int) -> List<Way> {
  var wanted = List<Way>(), is_split = BitSet.new()
  for split in take splits {
    for rank in split.ranks { is_split.add(rank) }
    wanted.append(ways_of(split))
  }

  for rank in 0..candidates.ranked.size {
    if not is_split.has(rank) { wanted.push(lone_way(candidates, Rank(rank)) else continue) }
  }

  var left = room - layout.screen_size(0, 0)
  wanted.into_filtered(way => {
    cost = way.most_growth()
    if cost > left { return false }
    left -= cost
    true
  })
}

fn ways_of(take split: Split) -> List<Way> {
  var word = Word { offset: split.offset, mask: split.mask }

  // Each gate may be left out for lack of room, so a candidate can't depend on two.
  has_copies = split.arms.sum(arm => arm.ranks.size) > split.ranks.size
  if has_copies or split.arms.size > most_gates_per_split {
    question = PlannedQuestion.about(word, split.lead, split.arms.map(arm => arm.key))
    return [Way { ranks: split.ranks, question, filter: :branch(Branch.of(split)) }]
  }

  for lane, bits in split.mask.le_bytes() { word.tested |= u8(bits != 0) << lane }
  split.arms.map(arm => gate_way(Word { ..word, value: arm.key }, split.lead, arm.ranks))
}

// Files are full of zeros, so the more ones a test expects, the likelier it is to turn one away.
fn lone_way(candidates: Candidates, rank: Rank) -> Way? {
  word = try candidates.words_of(rank).max_by(next => next.value.count_ones())
  lane = try word.value.le_bytes().find_max_by(value => value.count_ones())

  // A word always tests its first byte, and any byte where it expects a one.
  gate_way(word, if word.value == 0 { 0 } else { lane }, [rank])
}

fn gate_way(word: Word, lead: Lane, ranks: [Rank]) -> Way {
  Way { ranks, filter: :gate(word), question: PlannedQuestion.about(word, lead, [word.value]) }
}

// Asks whether one of a word's bytes is the same as in any of the keys, under the word's mask.
fn PlannedQuestion.about(word: Word, lane: Lane, keys: [u64]) -> PlannedQuestion {
  var answers = [u64(0); 4]
  for key in keys {
    split.each_subset(~word.mask.le_bytes()[lane], bits => {
      byte = key.le_bytes()[lane] | bits
      answers[byte / 64] |= u64(1) << (byte % 64)
    })
  }

  PlannedQuestion { offset: word.offset + lane, answers }
}

// What a way adds to the diagram, if it shares nothing with the nodes that are already there.
fn Way.most_growth(self) -> Int {
  match @filter {
    :branch(chosen) => layout.question_size + layout.address_size + chosen.most_growth()
    :gate(_) => layout.question_size
      + layout.gate_size
      + branch.target_size(@ranks)
      - layout.address_size * @ranks.size
  }
}

// Where the eight bytes that it looks at start.
pub fn Filter.offset(self) -> Offset {
  match self {
    :branch(chosen) => chosen.selector.offset
    :gate(word) => word.offset
  }
}

const line_size = 64
const page_size = 4096

// Returns the positions of the ways, in the order to ask their questions.
//
// The most useful comes first, and then those with the best candidates, since a match saves asking
// about worse ones. But one from each cache line goes ahead of the rest, so that their waits for
// memory overlap. Those beyond the first page come last, in the file's order.
pub fn asking_order(ways: [Way]) -> List<Int> {
  var lines = Set<Int>(), near = List<Int>(), later = List<Int>(), far = List<Int>()
  for index in ways.sorted_indexes((a, b) => a.ranks[0] < b.ranks[0]) {
    offset = ways[index].question.offset
    if index == 0 {
      near.insert(0, index)
    } else if offset >= page_size {
      far.push(index)
    } else if offset >= line_size and lines.add(offset / line_size) {
      near.push(index)
    } else {
      later.push(index)
    }
  }

  near + later + far.sorted_by(index => ways[index].question.offset)
}

// Returns offsets that together touch each cache line of the words at these offsets, however the
// file is aligned. If there are too many, it keeps the lowest.
pub fn prefetch_offsets(take word_offsets: List<Int>) -> List<u16> {
  word_offsets.sort()

  // A line that has any of the bytes between two offsets has one of those, if they're close enough.
  var chosen = List<Int>(), last = 0
  for offset in word_offsets {
    if chosen.is_empty() or offset > last + line_size {
      if chosen.last() is some(latest) and latest < last { chosen.push(last) }
      chosen.push(offset)
    }

    last = offset + 7
    next_line = chosen[chosen.size - 1] + line_size
    for at in next_line..last + 1 by line_size { chosen.push(at) }
  }

  chosen.push(last)
  chosen.first_items(layout.max_prefetches).filter_map(offset => u16.of(offset))
}
