// Sorts a group of candidates' tests by offset. A column is all the tests at one offset.
//
// Every list in the diagram comes through here, so each offset gets a small number once, and from
// then on a counting sort does the work, in lists that are used again.

import ../signature { Offset }
import ./candidates { Candidates, Rank }

// One candidate's test at one offset. Its gain is for divide.stet to set.
pub data Probe { rank: Rank, value: u8, mask: u8, gain: u16 = 0 }

// Its probes are those from start to end, with rising ranks. It has a conflict if no byte passes
// them all.
pub data Column { offset: Offset, start: Size, end: Size, has_conflict: Bool }

pub type Columns {
  pub probes: List<Probe> = [],

  // There's a tally for each offset that a word covers, and a word's tallies are neighbors.
  tallies: List<Tally>,
  first_tally_of_word: List<u32>,
}

// It has the bits that some probe wants set, and those that some probe wants clear.
data Tally { offset: Offset, count: u32 = 0, ones: u8 = 0, zeros: u8 = 0 }

pub fn Columns.new(candidates: Candidates) -> Columns {
  words = candidates.words
  var order = List.filled_by(words.size, index => u32(index))
  order.sort_by_int(index => words[index].offset)

  var tallies = List<Tally>(), first_tally_of_word = List.filled(words.size, u32(0)), covered = 0
  for index in order {
    word = words[index]
    covered = max(covered, word.offset)
    first_tally_of_word[index] = u32(tallies.size - (covered - word.offset))
    while covered < word.end() {
      tallies.push(Tally { offset: covered })
      covered += 1
    }
  }

  Columns { tallies, first_tally_of_word }
}

// Replaces the probes with this group's, and returns its columns, in no particular order.
pub fn Columns.gather(edit self, candidates: Candidates, group: [Rank]) -> List<Column> {
  var used = List<Size>()
  each_probe(candidates, group, @first_tally_of_word, (index, probe) => {
    edit tally = @tallies[index]
    if tally.count == 0 { used.push(index) }
    tally.count += 1
    tally.ones |= probe.value
    tally.zeros |= probe.mask & ~probe.value
  })

  // Each count becomes the position of its column's next probe.
  var total: Size = 0
  columns = used.map(index => {
    edit tally = @tallies[index]
    start = total
    total += replace(edit tally.count, u32(start))
    Column { offset: tally.offset, start, end: total, has_conflict: tally.ones & tally.zeros != 0 }
  })

  @probes.grow_to(total, Probe { rank: 0, value: 0, mask: 0 })
  each_probe(candidates, group, @first_tally_of_word, (index, probe) => {
    @probes[@tallies[index].count] = probe
    @tallies[index].count += 1
  })

  for index in used { @tallies[index] = Tally { offset: @tallies[index].offset } }
  columns
}

// Drops a column's unwanted probes, and returns what's left of it.
pub fn Columns.narrow(edit self, column: Column, is_wanted: fn(Probe) -> Bool) -> Column {
  var end = column.start
  for at in column.start..column.end {
    probe = @probes[at]
    @probes[end] = probe
    end += Int(is_wanted(probe))
  }

  Column { ..column, end }
}

// A test with an empty mask is left out, since its candidate would only be copied into every arm.
inline fn each_probe(
  candidates: Candidates,
  group: [Rank],
  first_tally_of_word: [u32],
  visit: fn(Size, Probe),
) {
  for rank in group {
    for index in candidates.ranked[rank].words_start..candidates.ranked[rank].words_end {
      word = candidates.words[index]
      var tally: Size = first_tally_of_word[index], value = word.value, mask = word.mask
      while mask != 0 {
        if u8.wrap(mask) != 0 {
          visit(tally, Probe { rank, value: u8.wrap(value), mask: u8.wrap(mask) })
        }

        (tally, value, mask) = (tally + 1, value >> 8, mask >> 8)
      }
    }
  }
}
