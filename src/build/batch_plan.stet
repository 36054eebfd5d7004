// Puts searchers into sieves, for as long as there's room. Like the rest of the builder, it's all
// heuristics, and its work is audited.

import ../format/batch { Member, Span, before_limit }
import ../format/bundle
import ../format/layout
import ../format/sieve { Head, Key }
import ../format/word { Word }
import ../signature { Offset, Search, Signature }
import ./anchor { Anchor, Origin }
import ./anchor_choice { Needs, choose, needs_of }
import ./candidates { Candidates }

// What an audit needs to be told of a searcher: where its key is from, and if it's a follower, an
// earlier member whose sweep covers its own.
pub data Hint { origin: Origin, cover: Size? }

// A bundle of batches, and a hint for each rank in them.
pub data Planned { bytes: List<u8>, hints: List<Hint> }

// Its bytes are at most this much more than an empty bundle's.
pub fn plan(searching: Candidates, signatures: [Signature], room: Int) -> Planned {
  var drafts = List<Draft>(), left = room
  for first in 0..searching.ranked.size by layout.batch_size {
    end = min(first + layout.batch_size, searching.ranked.size)
    left -= room_for_members(end - first)
    if left < 0 { break }

    drafts.push(Draft.of(needs_of(searching, signatures, first, end), edit left))
  }

  // A batch without sieves is only there to keep the later ones in their places.
  while drafts.last() is some(last) and last.groups.is_empty() { _ = drafts.pop() }
  batches = drafts.map(draft => pack(draft.members, draft.groups, draft.anchors))
  Planned { bytes: bundle.join(batches), hints: hints_of(drafts) }
}

// A batch takes this much room before it has any sieves.
fn room_for_members(count: Size) -> Int {
  layout.address_size + bundle.size(1, layout.member_size * count)
}

fn room_for_sieve(group: Group) -> Int {
  layout.address_size + sieve.packed_size(group.members.size)
}

// A batch that hasn't been packed.
data Draft {
  anchors: List<Anchor>,
  groups: List<Group>,
  members: List<Member>,
  covers: List<Size?>,
}

// Takes the room for its sieves out of what's left.
fn Draft.of(needs: [Needs], edit room: Int) -> Draft {
  anchors = choose(needs)
  groups = affordable(groups_of(anchors), anchors, edit room)
  var members = members_of(groups, anchors)
  covers = covers_of(members, List.filled_by(needs.size, i => Conditions.of(needs[i], anchors[i])))
  count_followers(covers, edit members)
  Draft { anchors, groups, members, covers }
}

// The members of one sieve. All their ranges have the offsets from its start up to common_end.
data Group { head: Head, members: List<Int>, lowest_first: Offset, common_end: Size }

// Wide ranges are grouped first, since a narrow one would shut out those that begin after it.
fn groups_of(anchors: [Anchor]) -> List<Group> {
  var order = List.filled_by(anchors.size, member => member), groups = List<Group>()
  order.sort_by(member => (-u64(anchors[member].width()).bit_width(), anchors[member].first))

  // A group is listed under its mask, and the stretch of the file where its first member begins.
  var listed = Map<(u64, Int), List<Int>>()
  for member in order {
    chosen = anchors[member]
    if find_group(chosen, groups, listed) is some(position) {
      groups[position].add(member, chosen)
      continue
    }

    listed.get_or_insert((chosen.mask, chosen.first / before_limit), []).push(groups.size)
    groups.push(Group {
      head: Head { start: chosen.first, mask: chosen.mask, is_for_tests: chosen.origin is :tests },
      members: [member],
      lowest_first: chosen.first,
      common_end: chosen.end,
    })
  }

  groups
}

fn find_group(chosen: Anchor, groups: [Group], listed: Map<(u64, Int), List<Int>>) -> Int? {
  for step in [0, -1, 1] {
    near = listed.get((chosen.mask, chosen.first / before_limit + step)) else continue
    if near.last_where(position => groups[position].admits(chosen)) is some(found) { return found }
  }

  none
}

// Sweeps spread out from the start. It's in every member's range, so a sweep for one member never
// reads a byte that only another needs.
fn Group.admits(self, chosen: Anchor) -> Bool {
  start = max(@head.start, chosen.first)
  (chosen.origin is :tests) == @head.is_for_tests
    and start < min(@common_end, chosen.end)
    and start - min(@lowest_first, chosen.first) < before_limit
}

fn Group.add(edit self, member: Int, chosen: Anchor) {
  @members.push(member)
  @head.start = max(@head.start, chosen.first)
  @lowest_first = min(@lowest_first, chosen.first)
  @common_end = min(@common_end, chosen.end)
}

// One pass takes about as long as its widest member would by itself.
fn Group.work_saved(self, anchors: [Anchor]) -> Int {
  widths = @members.map(member => anchors[member].width())
  widths.sum() - (widths.max() else panic("a group has a member"))
}

// Takes the groups that save the most work first, and passes over any that there's no room for.
fn affordable(take groups: List<Group>, anchors: [Anchor], edit room: Int) -> List<Group> {
  groups.sort_by_int(group => -group.work_saved(anchors))
  var chosen = List<Group>()
  for group in take groups {
    if group.members.size == 1 or chosen.size == layout.max_sieves { break }

    cost = room_for_sieve(group)
    if cost > room { continue }
    room -= cost
    chosen.push(group)
  }

  chosen
}

fn members_of(groups: [Group], anchors: [Anchor]) -> List<Member> {
  var members = List.filled(anchors.size, Member {})
  for position, group in groups {
    start = group.head.start
    for index in group.members {
      span = Span {
        before: u8(start - anchors[index].first),
        after: u32(anchors[index].end - start),
      }

      members[index] = Member {
        sieve: u8(layout.first_sieve + position),
        span,
        prechecks: anchors[index].prechecks,
      }
    }
  }

  members
}

// A member is only swept if the file passes these.
data Conditions { words: List<Word> = [], prechecks: List<Search> = [] }

fn Conditions.of(needs: Needs, chosen: Anchor) -> Conditions {
  if chosen.origin is :tests { return Conditions {} }
  Conditions { words: needs.words, prechecks: needs.searches[..chosen.prechecks] }
}

// Returns an earlier member for each, if it can find one, that's swept whenever it would be, and at
// least as far.
fn covers_of(members: [Member], conditions: [Conditions]) -> List<Size?> {
  var leaders = Map<(u8, Conditions), List<Size>>()
  List.filled_by(members.size, index => {
    member = members[index]
    if member.sieve == layout.no_sieve { return none }

    own = conditions[index]
    for implied in [Conditions {}, Conditions { words: own.words }, own] {
      earlier = leaders.get((member.sieve, implied)) else continue
      if earlier.last_where(other => members[other].span.covers(member.span)) is some(cover) {
        return cover
      }
    }

    leaders.get_or_insert((member.sieve, own), []).push(index)
    none
  })
}

fn count_followers(covers: [Size?], edit members: [Member]) {
  var leader = 0
  for index, cover in covers {
    if cover is none { leader = index } else { members[leader].followers += 1 }
  }
}

fn hints_of(drafts: [Draft]) -> List<Hint> {
  var hints = List<Hint>()
  hints.reserve_exact(drafts.sum(draft => draft.covers.size))
  for draft in drafts {
    for index, cover in draft.covers {
      hints.push(Hint { origin: draft.anchors[index].origin, cover })
    }
  }

  hints
}

fn pack(members: [Member], groups: [Group], anchors: [Anchor]) -> List<u8> {
  var member_bytes = List<u8>()
  member_bytes.put_le64s(members, member => member.to_bits())

  var parts: List<List<u8>> = [member_bytes]
  for group in groups {
    keys = group.members.map(member => Key { bytes: anchors[member].key, member })
    parts.push(sieve.pack(group.head, keys))
  }

  bundle.join(parts)
}
