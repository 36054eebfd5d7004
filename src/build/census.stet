// Counts how a batch's searches resemble each other, to judge which of a searcher's would make the
// cheapest key, and which should be tried before that one is swept.

import ../format/batch { before_limit }
import ../format/layout
import ../signature { Search }
import ./anchor { Anchor }

// A search, and its best anchor. Of as many files as there are members, about this many would mark
// that.
pub data Offer { search: read Search, anchor: Anchor, marks: Int }

// The ranges in a zone have 1 << scale starts or up to twice that, and can all share one sieve.
data Zone { scale: Size, position: Size }

const scale_count = 17
expect 1 << (scale_count - 1) == signature.max_starts

fn start_count(search: Search) -> Size { search.last - search.first + 1 }

fn zone_of(search: Search) -> Zone {
  scale = u64(start_count(search)).bit_width() - 1
  Zone { scale, position: search.first / min(1 << scale, before_limit) }
}

// Beginning a search or a sweep takes about as long as trying this many starts.
const overhead = 16

fn work_alone(search: Search) -> Int { overhead + start_count(search) }

pub type Census {
  member_count: Size,
  neighbors: Map<(u64, Zone), Int> = Map(),

  // This has how many members list each search ahead of another.
  twins: Map<Search, Int> = Map(),

  // For each zone, these have about how many starts there are in the zones that some member lists
  // ahead of it, at each scale, and in those that some member lists behind it.
  starts_ahead: Map<Zone, [Int; scale_count]> = Map(),
  starts_behind: Map<Zone, Int> = Map(),
}

// Takes each member's offers, in the order of its searches. Every member counts, even with none.
pub fn Census.of(members: [[Offer]]) -> Census {
  var census = Census { member_count: members.size }, pairs = Set<(Zone, Zone)>()
  for offers in members {
    for index, offer in offers {
      zone = zone_of(offer.search)
      census.neighbors.increment((offer.anchor.mask, zone))
      if index + 1 < offers.size { census.twins.increment(offer.search) }
      for earlier in offers[..index] { pairs.add((zone_of(earlier.search), zone)) }
    }
  }

  for (earlier, later) in pairs {
    census.starts_ahead.get_or_insert(later, [0; scale_count])[earlier.scale] += 1 << earlier.scale
    census.starts_behind.get_or_insert(earlier, 0) += 1 << later.scale
  }

  census
}

// Returns how many of a member's searches should pass before a sieve sweeps for a later one.
pub fn Census.precheck_count(self, offers: [Offer], index: Size) -> Size {
  swept = offers[index]
  var count = 0
  for position, earlier in offers[..index] {
    if nearly_covers(earlier.search, swept.search) { continue }

    saves_work = @precheck_work(earlier) <= @sweep_work(swept)
    if not (saves_work or @saves_reading(earlier.search, swept.search)) { break }
    count = position + 1
  }

  count
}

// Whether a search that fails has read nearly all that a sweep for a later one would.
fn nearly_covers(earlier: Search, later: Search) -> Bool {
  overlap = min(earlier.last, later.last) + 1 - max(earlier.first, later.first)
  start_count(later) - overlap <= min(overlap, before_limit)
}

// A sweep is only spared if all its members' earlier searches fail, and those may be all over the
// file. So this compares the ones that are no wider with all the sweeps that this one could spare.
fn Census.saves_reading(self, earlier: Search, later: Search) -> Bool {
  zone = zone_of(earlier)
  @starts_ahead[zone_of(later)][..zone.scale + 1].sum() <= @starts_behind[zone]
}

// Returns how many searches could share a sieve with this one, itself included.
pub fn Census.neighbor_count(self, offer: Offer) -> Int {
  @neighbors[(offer.anchor.mask, zone_of(offer.search))]
}

// Returns the position of the offer that would make a member's cheapest key.
pub fn Census.cheapest(self, offers: [Offer]) -> Size {
  List.filled_by(offers.size, index => @work(offers, index)).find_min_by(work => work)
    else panic("a searcher has a search")
}

// Estimates what a member would cost with one of its offers as its key. That's the starts that
// would be tried on its behalf, in as many lookups as there are members.
fn Census.work(self, offers: [Offer], index: Size) -> Int {
  offer = offers[index]
  prechecking = offers[..@precheck_count(offers, index)].sum(earlier => @precheck_work(earlier))
  when_marked = min(offer.marks, @member_count) * offers.sum(other => work_alone(other.search))

  // A small group may get no sieve, and then each member begins with its first search.
  is_sure_of_sieve = @neighbor_count(offer) > max(@member_count / layout.max_sieves, 1)
  without_sieve = if is_sure_of_sieve { 0 } else { @member_count * work_alone(offers[0].search) }
  @sweep_work(offer) + prechecking + when_marked + without_sieve
}

fn Census.sweep_work(self, offer: Offer) -> Int {
  @member_count * work_alone(offer.search) / @neighbor_count(offer)
}

fn Census.precheck_work(self, offer: Offer) -> Int {
  @member_count * work_alone(offer.search) / @twins[offer.search]
}
