// Checks that a new diagram leads every file to every record that it matches.
//
// The builder is all heuristics, and nothing is proved of it. It only makes a promise for each
// node, and this module, which is proved, holds it to them. Each candidate's own tests say which
// arms a file that matches it could take, so no file has to be tried.

import ../build/candidates { Rank }
import ../format/layout
import ../format/selector { Selector }
import ../load/diagram_validation
import ../lookup/walk
import ../spec/paths { reaches }
import ../spec/shape
import ./implied { Implied }

// A file that matches one of these candidates will be led to it from this node.
pub data Promise { node: u32, ranks: [Rank] }

// A diagram, the address of each rank's record, and the promises that it's known to keep.
pub data Audit { diagram: [u8], records: [u32], kept: [Promise] }

pub spec fn leads(diagram: [u8], start: Int, record: Int) -> Bool {
  every file: List<u8> {
    if shape.matches(diagram, record, file) { reaches(diagram, start, record, file) }
  }
}

pub spec fn leads_to_all(diagram: [u8], records: [u32], start: Int, ranks: [Rank]) -> Bool {
  every rank in ranks {
    if records.get(rank) is some(record) { leads(diagram, start, record) }
  }
}

// Whether a walk from start reaches whatever one from a later node would.
spec fn hands_on(diagram: [u8], start: Int, later: Int) -> Bool {
  every file: List<u8> {
    every record: Int {
      if record != layout.no_node and reaches(diagram, later, record, file) {
        reaches(diagram, start, record, file)
      }
    }
  }
}

spec fn Promise.is_kept(self, diagram: [u8], records: [u32]) -> Bool {
  leads_to_all(diagram, records, @node, @ranks)
    and hands_on(diagram, @node, shape.next(diagram, @node))
}

pub spec fn Audit.is_true(self) -> Bool {
  shape.has_header(@diagram) and every promise in @kept { promise.is_kept(@diagram, @records) }
}

// The promises have to be in the order of their nodes, since each rests on those before it.
pub fn keeps_promises(diagram: [u8], records: [u32], promises: [Promise]) -> Bool {
  proved require shape.has_header(diagram)
  claim if result { Audit { diagram, records, kept: promises }.is_true() }

  var starts = copy records, detours = List<Detour>()
  for done, promise in promises {
    // Only the promises that have already been checked are relied on.
    invariant every earlier in promises[..done] { earlier.is_kept(diagram, records) }

    audit = Audit { diagram, records, kept: promises[..done] }
    if not audit.keeps(promise, edit starts, edit detours) { return false }
  }

  true
}

// Each rank has a node or a record that's known to lead to it.
spec fn are_starts(diagram: [u8], records: [u32], starts: [u32]) -> Bool {
  starts.size == records.size
    and every rank, start in starts { leads(diagram, start, records[rank]) }
}

fn Audit.keeps(self, promise: Promise, edit starts: List<u32>, edit detours: List<Detour>) -> Bool {
  proved require @is_true(), are_starts(@diagram, @records, starts)
  claim if result { promise.is_kept(@diagram, @records) }
  claim are_starts(@diagram, @records, starts)

  node = Size(promise.node)
  next = @diagram.load_le32(node + layout.node_next)
  if not has_fair_best(@diagram, node, next) { return false }

  best = @diagram.load_le32(node + layout.node_best)
  if promise.ranks.any(rank => @records[rank] < best) { return false }

  kind = @diagram.load_le32(node + layout.node_kind)
  if kind == layout.kind_byte_branch { return false }
  if kind != layout.kind_branch { return @is_list_of(node, promise.ranks) }

  @arms_meet_again(node, next) and @arms_lead_to(node, promise.ranks, edit starts, edit detours)
}

// Whether a walk that gives up at this node would have given up at the next one too.
fn has_fair_best(diagram: [u8], node: Size, next: Size) -> Bool {
  nodes_start = diagram.load_le32(layout.header_nodes)
  if next == layout.no_node { return nodes_start <= node }
  nodes_start <= next < node
    and diagram.load_le32(node + layout.node_best) <= diagram.load_le32(next + layout.node_best)
}

fn Audit.is_list_of(self, list: Size, ranks: [Rank]) -> Bool {
  claim if result {
    every rank in ranks {
      @records.get(rank) is some(record) and paths.lists(@diagram, list, record)
    }
  }

  if @diagram.load_le32(list + layout.node_kind) != ranks.size { return false }

  var last = u32(0)
  for done, rank in ranks {
    invariant every i in 0..done {
      shape.entry(@diagram, list, i) <= last
        and @records.get(ranks[i]) is some(record)
        and paths.lists(@diagram, list, record)
    }

    entry = @diagram.load_le32(list + layout.list_entries + layout.address_size * done)
    if entry != @records[rank] or entry < last { return false }
    last = entry
  }

  true
}

// Whether each of a branch's arms that's a node ends up at the branch's next node.
fn Audit.arms_meet_again(self, branch: Size, next: u32) -> Bool {
  proved require @is_true()
  claim every slot in 0..shape.selector(@diagram, branch).slot_count() {
    if result and next != layout.no_node and paths.slot_arm(@diagram, branch, slot) is some(arm) {
      rejoins(@diagram, branch, arm, next)
    }
  }

  if next == layout.no_node { return true }

  nodes_start = @diagram.load_le32(layout.header_nodes)
  (start, count) = diagram_validation.valid_branch_links(@diagram, branch) else return false
  for i in 0..count {
    arm = @diagram.load_le32(start + layout.address_size * i)
    if arm >= nodes_start and not (arm < branch and @goes_on_to(arm, next)) { return false }
  }

  true
}

spec fn rejoins(diagram: [u8], branch: Int, arm: Int, next: Int) -> Bool {
  arm < shape.nodes_start(diagram) or (arm < branch and hands_on(diagram, arm, next))
}

fn Audit.goes_on_to(self, start: u32, end: u32) -> Bool {
  proved require @is_true()
  claim if result { hands_on(@diagram, start, end) }

  var node = start
  while node != end {
    invariant hands_on(@diagram, start, node)

    if @promise_at(node) is none { return false }
    node = @diagram.load_le32(Int(node) + layout.node_next)
  }

  true
}

fn Audit.promise_at(self, node: u32) -> Promise? {
  proved require @is_true()
  claim if result is some(found) { found.node == node and found.is_kept(@diagram, @records) }

  promise = try @kept.get(@kept.partition_point(earlier => earlier.node < node))
  if promise.node == node { promise } else { none }
}

// Returns the candidates that a node or a record is known to lead to, before it gets to end.
pub fn Audit.ranks_from(self, start: u32, end: u32 = layout.no_node) -> List<Rank> {
  proved require @is_true()
  claim leads_to_all(@diagram, @records, start, result)

  if start < @diagram.load_le32(layout.header_nodes) {
    rank = @records.partition_point(record => record < start)
    return if @records.get(rank) == start { [Rank(rank)] } else { [] }
  }

  var ranks = List<Rank>(), node = start
  while node != end and @promise_at(node) is some(promise) {
    invariant hands_on(@diagram, start, node) and leads_to_all(@diagram, @records, start, ranks)

    ranks.extend(promise.ranks)
    node = @diagram.load_le32(Int(node) + layout.node_next)
  }

  ranks
}

// An arm that a candidate's files may take, and that isn't simply its record.
data Detour { arm: u32, rank: Rank }

// Whether every arm that a candidate's files may take leads to it.
fn Audit.arms_lead_to(
  self,
  branch: Size,
  ranks: [Rank],
  edit starts: List<u32>,
  edit detours: List<Detour>,
) -> Bool {
  proved require @is_true(), are_starts(@diagram, @records, starts)
  claim are_starts(@diagram, @records, starts)
  claim every rank in ranks {
    every file: List<u8> {
      if result and @records.get(rank) is some(record) and shape.matches(@diagram, record, file) {
        paths.arm(@diagram, branch, file) is some(arm)
          and (arm == record or (arm < branch and leads(@diagram, arm, record)))
      }
    }
  }

  detours.clear()
  selector = Selector.load(@diagram, branch)
  for done, rank in ranks {
    invariant every earlier in ranks[..done] { @has_detours(branch, earlier, detours) }

    if not @add_detours(branch, selector, rank, edit detours) { return false }
  }

  // This way, each arm's promises are only gathered once.
  detours.sort_by_int(detour => Int(detour.arm))
  next = @diagram.load_le32(branch + layout.node_next)
  for done, detour in detours {
    invariant are_starts(@diagram, @records, starts)
    invariant every earlier in detours[..done] {
      earlier.arm < branch
        and @records.get(earlier.rank) is some(record)
        and leads(@diagram, earlier.arm, record)
    }

    if starts[detour.rank] != detour.arm {
      for rank in @ranks_from(detour.arm, next) { starts[rank] = detour.arm }
    }

    if starts[detour.rank] != detour.arm or detour.arm >= branch { return false }
  }

  true
}

spec fn Audit.is_noted(self, arm: u32?, rank: Rank, detours: [Detour]) -> Bool {
  arm is some(link) and (@records.get(rank) == link or detours.has(Detour { arm: link, rank }))
}

spec fn Audit.has_detours(self, branch: Int, rank: Rank, detours: [Detour]) -> Bool {
  every file: List<u8> {
    if @records.get(rank) is some(record) and shape.matches(@diagram, record, file) {
      @is_noted(paths.arm(@diagram, branch, file), rank, detours)
    }
  }
}

// Returns false if the branch would turn away a file that matches the candidate.
inline fn Audit.add_detours(
  self,
  branch: Size,
  selector: Selector,
  rank: Rank,
  edit detours: List<Detour>,
) -> Bool {
  proved require selector == shape.selector(@diagram, branch)
  claim (old detours).is_prefix_of(detours)
  claim if result { @has_detours(branch, rank, detours) }

  record = @records[rank]
  implied = Implied.by_record(@diagram, record, selector.offset)
  if implied.size < selector.end() { return false }

  var key = implied.last_key(selector.mask)
  loop {
    invariant every other: u64 {
      if other > key and implied.allows(selector.mask, other) {
        @is_noted(paths.key_arm(@diagram, branch, other), rank, detours)
      }
    }

    arm = walk.slot_target(@diagram, branch, selector.slot_of(key)) else return false
    if arm != record { detours.push(Detour { arm, rank }) }
    key = implied.key_before(selector.mask, key) else break
  }

  prove every file: List<u8> {
    if shape.matches(@diagram, record, file) {
      paths.has_bytes_for(file, selector)
        and implied.allows(selector.mask, paths.window(file, selector.offset) & selector.mask)
    }
  }

  true
}
