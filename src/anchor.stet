// Chooses the few bytes by which a sieve will look for each searcher. They should be rare, in files
// and among the other searchers, and have a mask that many others have too.

import ./candidates { Candidates, Rank }
import ./census { Census, Offer }
import ./signature { Offset, Search, Signature }
import ./word { Word }

// Any file that the searcher matches has the key under the mask, at some offset in first..end. It's
// only worth looking for once the searcher's first few searches, its prechecks, have passed.
pub data Anchor { origin: Origin, key: u64, mask: u64, first: Offset, end: Size, prechecks: u8 = 0 }

pub fn Anchor.width(self) -> Int { @end - @first }

type Bits = (u64, u64)

fn Anchor.bits(self) -> Bits { (@mask, @key) }

// A key is from the fixed tests, or from some search, and starts some way into its pattern.
pub type Origin = tests | search(Size, Size)

fn Anchor.search_index(self) -> Size? {
  if @origin is :search(index, _) { index } else { none }
}

// Every key from a pattern ignores letter case, so that searches which do can share a sieve with
// those which don't.
const caseless: u8 = 0xdf

// A key with this many bits is seldom in a file by chance.
const ample_bits = 21

// A key is from one of the first so many searches, so that all those before it can be prechecks.
const max_keyed_searches = 256

// Returns an anchor for each searcher, in the order of their ranks.
pub fn choose(
  searching: Candidates,
  signatures: [Signature],
  first: Size,
  end: Size,
) -> List<Anchor> {
  members = needs_of(searching, signatures, first, end)
  choices = choices_of(members)
  var users = Map<Bits, Int>()
  for anchors in choices {
    for anchor in anchors { users.increment(anchor.bits()) }
  }

  // These have the best anchor in each search, unless the member is found by its fixed tests.
  finalists = choices.map(anchors => best_by_search(anchors, users))
  offers = List.filled_by(members.size, member => {
    offers_of(members[member].searches, finalists[member], users)
  })

  counts = Census.of(offers)
  List.filled_by(members.size, member => {
    index = counts.cheapest(offers[member]) else return best_of(choices[member], users)
    (needs, chosen) = (members[member], finalists[member][index])

    // A small family only gains by leaving a crowd if it has a pass to share.
    is_alone = counts.neighbor_count(offers[member][index]) == 1
    if is_alone and is_small(needs.family_size, needs.family_size, members.size) {
      return needs.words.flat_map(anchors_in_word).first() else chosen
    }

    Anchor { ..chosen, prechecks: u8(counts.precheck_count(offers[member], index)) }
  })
}

// A searcher's fixed tests and its searches. Its family is the members with the same fixed tests.
data Needs { words: [Word], searches: [Search], family_size: Int }

fn needs_of(searching: Candidates, signatures: [Signature], first: Size, end: Size) -> List<Needs> {
  var family_sizes = Map<List<Word>, Int>()
  for rank in first..end { family_sizes.increment(searching.words_of(Rank(rank))) }

  List.filled_by(end - first, member => {
    words = searching.words_of(Rank(first + member))
    given = signatures[searching.ranked[first + member].signature_index]
    Needs { words, searches: given.searches, family_size: family_sizes[words] }
  })
}

// Returns the anchors that each member could have, which are all from its tests or its searches.
fn choices_of(members: [Needs]) -> List<List<Anchor>> {
  crowds = crowd_sizes(members)
  members.map(needs => {
    var anchors = needs.words.flat_map(anchors_in_word)
    anchors.retain(anchor => is_small(crowds[anchor.bits()], needs.family_size, members.size))
    if anchors.is_empty() {
      for index, search in needs.searches.first_items(max_keyed_searches) {
        anchors.append(anchors_in_search(search, index))
      }
    }

    anchors
  })
}

fn best_of(anchors: [Anchor], users: Map<Bits, Int>) -> Anchor {
  anchors.min_by(anchor => anchor.cost(users[anchor.bits()]))
    else panic("every pattern has an anchor")
}

fn best_by_search(anchors: [Anchor], users: Map<Bits, Int>) -> List<Anchor> {
  if anchors[0].origin is :tests { return [] }
  anchors.chunks_by(anchor => anchor.search_index()).map(run => best_of(run, users))
}

fn offers_of(searches: [Search], finalists: [Anchor], users: Map<Bits, Int>) -> List<Offer> {
  from searches

  List.filled_by(finalists.size, index => {
    anchor = finalists[index]
    Offer { search: searches[index], mask: anchor.mask, marks: anchor.cost(users[anchor.bits()]).0 }
  })
}

// A key's crowd is the most members with that key whose fixed tests one file might pass. Families
// that test just the same bits expect different values there, so only the largest of those counts.
fn crowd_sizes(members: [Needs]) -> Map<Bits, Int> {
  var shapes = Map<List<Word>, Int>(), largest = Map<(Bits, Int), Int>()
  for needs in members {
    shape = shapes.position_or_insert(needs.words.map(word => Word { ..word, value: 0 }), 0)
    for anchor in needs.words.flat_map(anchors_in_word) {
      edit most = largest.get_or_insert((anchor.bits(), shape), 0)
      most = max(most, needs.family_size)
    }
  }

  var crowds = Map<Bits, Int>()
  for (bits, _), size in largest { crowds.get_or_insert(bits, 0) += size }
  crowds
}

// If a family is found by its fixed tests, a file that passes them may be searched for each of the
// crowd in turn. Otherwise they share a pass, but every file has to try the family's tests, which
// is some 16 times cheaper than a search.
fn is_small(crowd_size: Int, family_size: Int, searcher_count: Int) -> Bool {
  crowd_size == 1 or 16 * crowd_size <= searcher_count / family_size
}

// A key is marked in vain more often if many searchers have it, or if it's short. One with gaps in
// its mask is less likely to find others to share a sieve with.
fn Anchor.cost(self, user_count: Int) -> (Int, Int) {
  bits = @mask.count_ones()
  has_gaps = @origin is :search(_, _) and @mask != caseless_mask(@mask.bit_width().ceil_div(8))
  (user_count << (max(ample_bits - bits, 0) / 2 + (if has_gaps { 2 } else { 0 })), -bits)
}

fn caseless_mask(width: Size) -> u64 { [caseless; 8][..width].load_le64_padded() }

// Half a word is enough to tell formats apart, and has fewer different masks than a whole one. A
// few flags would let too many files through.
fn anchors_in_word(word: Word) -> List<Anchor> {
  [0, 4].filter_map(lane => {
    mask = u64(u32.wrap(word.mask >> (8 * lane)))
    if mask.count_ones() < caseless.count_ones() { return none }

    first = word.offset + lane
    Anchor { origin: :tests, key: (word.value >> (8 * lane)) & mask, mask, first, end: first + 1 }
  })
}

fn anchors_in_search(search: Search, index: Size) -> List<Anchor> {
  var anchors = List<Anchor>(), start = 0
  runs = search.masks.split_where(mask => mask & caseless != caseless)
  for run in runs {
    add_anchors(search, index, start, run.size, edit anchors)
    start += run.size + 1
  }

  // Its loose bytes may leave no run that's long enough.
  if runs.size > 1 {
    add_anchors(search, index, 0, search.values.size, edit anchors)
  }

  anchors
}

// Adds an anchor for each place in a run of the pattern's bytes. Each width takes a pass of its
// own, so there are few of those.
fn add_anchors(search: Search, index: Size, start: Size, size: Size, edit anchors: List<Anchor>) {
  if size == 0 { return }

  width = if size >= 8 { 8 } else { min(size, 4) }
  for at in start..=start + size - width {
    mask = search.masks[at..].load_le64_padded() & caseless_mask(width)
    anchors.push(Anchor {
      origin: :search(index, at),
      key: search.values[at..].load_le64_padded() & mask,
      mask,
      first: search.first,
      end: search.last + at + 1,
    })
  }
}
