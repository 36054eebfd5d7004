// Chooses the anchor of each of a batch's members. Its key should be rare, in files and among the
// other members, and have a mask that many others have too.

import ../format/word { Word }
import ../signature { Search, Signature }
import ./anchor { Anchor, Bits, anchors_in_search, anchors_in_word }
import ./candidates { Candidates, Rank }
import ./census { Census, Offer }

// A member's fixed tests and its searches. Its family is the members with the same fixed tests.
pub data Needs { words: [Word], searches: [Search], family_size: Int }

// Returns the needs of the searchers that have these ranks.
pub fn needs_of(
  searching: Candidates,
  signatures: [Signature],
  first: Size,
  end: Size,
) -> List<Needs> {
  var family_sizes = Map<List<Word>, Int>()
  for rank in first..end { family_sizes.increment(searching.words_of(Rank(rank))) }

  List.filled_by(end - first, member => {
    words = searching.words_of(Rank(first + member))
    given = signatures[searching.ranked[first + member].signature_index]
    Needs { words, searches: given.searches, family_size: family_sizes[words] }
  })
}

fn Needs.test_anchors(self) -> List<Anchor> { @words.flat_map(anchors_in_word) }

// A key is from one of the first so many searches, so that all those before it can be prechecks.
const max_keyed_searches = 256

fn Needs.search_anchors(self) -> List<Anchor> {
  var anchors = List<Anchor>()
  for index, search in @searches.first_items(max_keyed_searches) {
    anchors.append(anchors_in_search(search, index))
  }

  anchors
}

// Returns an anchor for each member, in order.
pub fn choose(members: [Needs]) -> List<Anchor> {
  crowds = crowd_sizes(members)
  var choices = members.map(needs => Choice.of(needs, crowds, members.size))
  users = user_counts(choices)
  for edit choice in choices { choice.make_offers(users) }

  counts = Census.of(choices.map(choice => choice.offers[..]))
  choices.map(choice => choice.best(users, counts))
}

// What a member will be found by:
//   tests          its fixed tests, since few others have some part of them
//   search         one of its searches, since its family is too large to be tried in turn
//   shared_search  one of its searches, if that has a pass to share, and otherwise its fixed tests
type Route = tests | search | shared_search

// The anchors that a member could have. If they're from its searches, it offers the best in each.
data Choice { needs: Needs, route: Route, anchors: List<Anchor>, offers: List<Offer> = [] }

fn Choice.of(needs: Needs, crowds: Map<Bits, Int>, member_count: Size) -> Choice {
  from needs

  limit = max_crowd(needs.family_size, member_count)
  var uncrowded = needs.test_anchors()
  uncrowded.retain(anchor => crowds[anchor.bits()] <= limit)
  if not uncrowded.is_empty() { return Choice { needs, route: :tests, anchors: uncrowded } }

  // A small family only gains by leaving a crowd if it has a pass to share.
  route: Route = if needs.family_size <= limit { :shared_search } else { :search }
  Choice { needs, route, anchors: needs.search_anchors() }
}

// Returns the largest crowd in which a family should still be found by its fixed tests. A file that
// passes them may be searched for each of the crowd in turn. The other way, they share a pass, but
// every file has to try the family's tests, which is some 16 times cheaper than a search.
fn max_crowd(family_size: Int, member_count: Size) -> Int {
  max(member_count / family_size / 16, 1)
}

// A key's crowd is the most members with that key whose fixed tests one file might pass. Families
// that test just the same bits expect different values there, so only the largest of those counts.
fn crowd_sizes(members: [Needs]) -> Map<Bits, Int> {
  var shapes = Map<List<Word>, Int>(), largest = Map<(Bits, Int), Int>()
  for needs in members {
    shape = shapes.position_or_insert(needs.words.map(word => Word { ..word, value: 0 }), 0)
    for anchor in needs.test_anchors() {
      edit most = largest.get_or_insert((anchor.bits(), shape), 0)
      most = max(most, needs.family_size)
    }
  }

  var crowds = Map<Bits, Int>()
  for (bits, _), size in largest { crowds.get_or_insert(bits, 0) += size }
  crowds
}

// Returns how many of all the members' anchors have each key.
fn user_counts(choices: [Choice]) -> Map<Bits, Int> {
  var users = Map<Bits, Int>()
  for choice in choices {
    for anchor in choice.anchors { users.increment(anchor.bits()) }
  }

  users
}

fn Choice.make_offers(edit self, users: Map<Bits, Int>) {
  if @route is :tests { return }

  runs = @anchors.chunks_by(anchor => anchor.search_index())
  @offers = List.filled_by(runs.size, index => {
    anchor = rarest(runs[index], users)
    Offer { search: @needs.searches[index], anchor, marks: anchor.marks(users[anchor.bits()]) }
  })
}

fn Choice.best(self, users: Map<Bits, Int>, counts: Census) -> Anchor {
  if @route is :tests { return rarest(@anchors, users) }

  index = counts.cheapest(@offers)
  offer = @offers[index]
  if @route is :shared_search and counts.neighbor_count(offer) == 1 {
    return @needs.test_anchors().first() else offer.anchor
  }

  Anchor { ..offer.anchor, prechecks: u8(counts.precheck_count(@offers, index)) }
}

// Between two that would be marked as often, the one with more bits wins.
fn rarest(anchors: [Anchor], users: Map<Bits, Int>) -> Anchor {
  anchors.min_by(anchor => (anchor.marks(users[anchor.bits()]), -anchor.mask.count_ones()))
    else panic("every pattern has an anchor")
}
