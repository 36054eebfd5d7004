// Counts how a batch's searches resemble each other, to judge which of a searcher's would make the
// cheapest key.

import ./batch { lead_count }
import ./layout
import ./signature { Search }

// A search, and the mask of its best key. Of as many files as there are members, about this many
// would mark it.
pub data Offer { search: read Search, mask: u64, marks: Int }

// The ranges in a zone have 1 << scale starts or up to twice that, and can all share one sieve.
data Zone { scale: Size, position: Size }

fn start_count(search: Search) -> Size { search.last - search.first + 1 }

fn zone_of(search: Search) -> Zone {
  scale = u64(start_count(search)).bit_width() - 1
  Zone { scale, position: search.first / min(1 << scale, lead_count) }
}

// Beginning a search or a sweep takes about as long as trying this many starts.
const overhead = 16

fn work_alone(search: Search) -> Int { overhead + start_count(search) }

pub type Census { member_count: Size, neighbors: Map<(u64, Zone), Int> = Map() }

// Takes each member's offers, in the order of its searches.
pub fn Census.of(members: [List<Offer>]) -> Census {
  var census = Census { member_count: members.size }
  for offers in members {
    for offer in offers {
      census.neighbors.increment((offer.mask, zone_of(offer.search)))
    }
  }

  census
}

// Returns how many searches could share a sieve with this one, itself included.
pub fn Census.neighbor_count(self, offer: Offer) -> Int {
  @neighbors[(offer.mask, zone_of(offer.search))]
}

// Returns the position of the offer that would make a member's cheapest key, if it has any.
pub fn Census.cheapest(self, offers: [Offer]) -> Size? {
  List.filled_by(offers.size, index => @work(offers, index)).find_min_by(work => work)
}

// Estimates what a member would cost with one of its offers as its key. That's the starts that
// would be tried on its behalf, in as many lookups as there are members.
fn Census.work(self, offers: [Offer], index: Size) -> Int {
  offer = offers[index]
  neighbors = @neighbor_count(offer)
  sweeping = @member_count * work_alone(offer.search) / neighbors
  when_marked = min(offer.marks, @member_count) * offers.sum(other => work_alone(other.search))

  // A small group may get no sieve, and then each member begins with its first search.
  is_sure_of_sieve = neighbors > max(@member_count / layout.max_sieves, 1)
  unsifted = if is_sure_of_sieve { 0 } else { @member_count * work_alone(offers[0].search) }
  sweeping + when_marked + unsifted
}
