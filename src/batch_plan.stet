// Puts searchers into sieves, for as long as there's room. Like the rest of the builder, it's all
// heuristics, and its work is audited.

import ./anchor { Anchor, Origin }
import ./batch { Member, Span }
import ./bundle
import ./candidates { Candidates, Rank }
import ./layout { Word }
import ./sieve { Head, Key }
import ./signature { Offset, Signature }

// What an audit needs to be told of a searcher: where its key is from, and if it's a follower, an
// earlier member whose sweep covers its own.
pub data Hint { origin: Origin, cover: Size? }

// A bundle of batches, and a hint for each rank in them.
pub data Planned { bytes: List<u8>, hints: List<Hint> }

// Its bytes are at most this much more than an empty bundle's.
pub fn plan(searching: Candidates, signatures: [Signature], room: Int) -> Planned {
  var batches = List<List<u8>>(), hints = List<Hint>(), left = room, useful = 0
  for first in 0..searching.ranked.size by layout.batch_size {
    end = min(first + layout.batch_size, searching.ranked.size)
    left -= layout.address_size + bundle.size(1, layout.member_size * (end - first))
    if left < 0 { break }

    anchors = anchor.choose(searching, signatures, first, end)
    groups = affordable(groups_of(anchors), edit left)
    var members = members_of(groups, anchors)
    covers = covers_of(members, List.filled_by(members.size, index => {
      if anchors[index].origin is :tests { [] } else { searching.words_of(Rank(first + index)) }
    }))

    count_followers(covers, edit members)
    for index, cover in covers { hints.push(Hint { origin: anchors[index].origin, cover }) }
    batches.push(pack(members, groups, anchors))
    if not groups.is_empty() { useful = batches.size }
  }

  Planned { bytes: bundle.join(batches[..useful]), hints }
}

// The members of one sieve. All their ranges have the offsets from its start up to common_end.
data Group { head: Head, members: List<Int>, lowest_first: Offset, common_end: Size }

fn groups_of(anchors: [Anchor]) -> List<Group> {
  heads = anchors.map(chosen => Head {
    start: chosen.first,
    mask: chosen.mask,
    is_for_tests: chosen.origin is :tests,
  })

  var order = List.filled_by(heads.size, member => member), groups = List<Group>()
  order.sort_by(member => (heads[member].is_for_tests, heads[member].mask, heads[member].start))
  for member in order {
    (head, end) = (heads[member], anchors[member].end)
    if edit groups.last() is some(group) and group.admits(head) {
      group.head = head
      group.members.push(member)
      group.common_end = min(group.common_end, end)
    } else {
      groups.push(Group { head, members: [member], lowest_first: head.start, common_end: end })
    }
  }

  groups
}

// Sweeps spread out from the start. It's in every member's range, so a sweep for one member never
// reads a byte that only another needs.
fn Group.admits(self, later: Head) -> Bool {
  later.is_for_tests == @head.is_for_tests
    and later.mask == @head.mask
    and later.start < @common_end
    and later.start - @lowest_first <= u8.max_value()
}

// Takes the groups that save the most work first, and passes over any that there's no room for.
fn affordable(take groups: List<Group>, edit room: Int) -> List<Group> {
  groups.sort_by_int(group => (1 - group.members.size) * (group.common_end - group.head.start))
  var chosen = List<Group>()
  for group in take groups {
    if group.members.size == 1 or chosen.size == layout.max_sieves { break }

    cost = layout.address_size + sieve.packed_size(group.members.size)
    if cost > room { continue }
    room -= cost
    chosen.push(group)
  }

  chosen
}

fn members_of(groups: [Group], anchors: [Anchor]) -> List<Member> {
  var members = List.filled(anchors.size, Member {})
  for position, group in groups {
    start = group.head.start
    for index in group.members {
      span = Span { lead: u8(start - anchors[index].first), reach: u32(anchors[index].end - start) }
      members[index] = Member { sieve: u8(layout.first_sieve + position), span }
    }
  }

  members
}

// Returns an earlier member for each, if it can find one, that's swept whenever it would be, and at
// least as far. A member is only swept if the file passes its conditions.
fn covers_of(members: [Member], conditions: [[Word]]) -> List<Size?> {
  var leaders = Map<(u8, List<Word>), List<Size>>()
  List.filled_by(members.size, index => {
    member = members[index]
    if member.sieve == layout.no_sieve { return none }

    for words in [conditions[index][..0], conditions[index]] {
      earlier = leaders.get((member.sieve, copy words)) else continue
      if earlier.last_where(other => members[other].span.covers(member.span)) is some(cover) {
        return cover
      }
    }

    leaders.get_or_insert((member.sieve, copy conditions[index]), []).push(index)
    none
  })
}

fn count_followers(covers: [Size?], edit members: [Member]) {
  var leader = 0
  for index, cover in covers {
    if cover is none { leader = index } else { members[leader].followers += 1 }
  }
}

fn pack(members: [Member], groups: [Group], anchors: [Anchor]) -> List<u8> {
  var member_bytes = List<u8>()
  member_bytes.put_le64s(members, member => member.to_bits())

  var parts: List<List<u8>> = [member_bytes]
  for group in groups {
    keys = group.members.map(member => Key { bytes: anchors[member].key, member })
    parts.push(sieve.pack(group.head, keys))
  }

  bundle.join(parts)
}
