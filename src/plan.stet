// Grows the graph from one plain list, by dividing its longest list for as long as there's room.
//
// Every node means "try these candidates, and then go on to the next node", and a walk remembers
// the best match so far. So the candidates that don't test a branch's offset aren't copied into
// each of its arms. They wait in its next node, where all the arms meet again.

import ./candidates { Candidates, Rank }
import ./divide { Divider, Split }
import ./layout
import ./signature { Offset }

// A position in a plan's nodes.
pub type NodeId = Size

// A node without a branch is a list. Its ranks rise, and there's at least one.
pub data Node { ranks: List<Rank>, next: NodeId?, branch: Branch? = none }

// It has a target for each key.
pub data Branch { offset: Offset, mask: u8, keys: List<u8>, targets: List<NodeId> }

// Two nodes with the same job would be identical, so only one is made.
data Job { ranks: List<Rank>, next: NodeId?, branch_offset: Offset? = none }

pub type Plan {
  pub readonly nodes: List<Node> = [],

  // The bytes that the nodes take when they're packed, apart from those that were replaced.
  pub readonly size: Int = 0,

  // The first of the branches that replaced each list that has been divided.
  replacements: Map<NodeId, NodeId> = Map(),
  by_job: Map<Job, NodeId> = Map(),
  undivided: Heap<LongList> = Heap(),
}

data LongList { id: NodeId, size: Size }

// A plan starts with this node, unless it has no candidates.
pub const root: NodeId = 0

// The size of the smallest plan, which is one list.
pub fn smallest_size(candidate_count: Size) -> Int {
  if candidate_count == 0 { 0 } else { layout.list_size(candidate_count) }
}

pub fn grow(candidates: Candidates, room: Int) -> Plan {
  require smallest_size(candidates.ranked.size) <= room

  var plan = Plan {}
  if candidates.ranked.is_empty() { return plan }

  // The root isn't shared, or an arm that keeps every candidate would lead back to it.
  _ = plan.add_list(List.filled_by(candidates.ranked.size, rank => Rank(rank)), none)
  var divider = Divider.new(candidates)
  while plan.undivided.pop(is_longer) is some(list) {
    splits = divider.divide(candidates, plan.nodes[list.id].ranks, list.id == root)
    plan.replace_list(list.id, affordable(splits, room - plan.size))
  }

  plan
}

fn is_longer(a: LongList, b: LongList) -> Bool { (a.size, b.id) > (b.size, a.id) }

// Returns the node that a link leads to now.
pub fn Plan.resolve(self, id: NodeId) -> NodeId { @replacements.get(id) else id }

// Replaces a list with a branch for each split, followed by a list of what's left.
fn Plan.replace_list(edit self, id: NodeId, splits: [Split]) {
  if splits.is_empty() { return }

  ranks = @nodes[id].ranks
  taken = Set.of(splits.flat_map(split => split.ranks))
  rest = ranks.filter(rank => not taken.has(rank))
  @size -= layout.list_size(ranks.size)

  var next = @nodes[id].next
  if not rest.is_empty() { next = @shared_list(rest, next) }
  for split in reverse splits[1..] { next = @shared_branch(split, next) }
  @replacements[id] = @shared_branch(splits[0], next)
}

// Takes the splits in order, and passes over any that there's no longer room for.
fn affordable(take splits: List<Split>, room: Int) -> List<Split> {
  var chosen = List<Split>(), left = room
  for split in take splits {
    cost = most_growth(split)
    if cost > left { continue }
    left -= cost
    chosen.push(split)
  }

  chosen
}

// What a split adds to the graph, if it shares nothing with the nodes that are already there.
fn most_growth(split: Split) -> Int {
  var growth = layout.branch_size(split.arms.size) - layout.address_size * split.ranks.size
  var lists = Set<List<Rank>>()
  for arm in split.arms {
    if lists.add(arm.ranks) { growth += layout.list_size(arm.ranks.size) }
  }

  growth
}

fn Plan.shared_branch(edit self, split: Split, next: NodeId?) -> NodeId {
  job = Job { ranks: split.ranks, next, branch_offset: split.offset }
  if @by_job.get(job) is some(existing) { return existing }

  keys = split.arms.map(arm => arm.key)
  targets = split.arms.map(arm => @shared_list(arm.ranks, next))
  branch = Branch { offset: split.offset, mask: split.mask, keys, targets }
  id = @nodes.size
  @nodes.push(Node { ranks: split.ranks, next, branch })
  @size += layout.branch_size(split.arms.size)
  @by_job[job] = id
  id
}

fn Plan.shared_list(edit self, ranks: [Rank], next: NodeId?) -> NodeId {
  job = Job { ranks, next }
  if @by_job.get(job) is some(existing) { return existing }

  id = @add_list(ranks, next)
  @by_job[job] = id
  id
}

fn Plan.add_list(edit self, ranks: [Rank], next: NodeId?) -> NodeId {
  id = @nodes.size
  @nodes.push(Node { ranks, next })
  @size += layout.list_size(ranks.size)
  if ranks.size > divide.short_list_size {
    @undivided.push(LongList { id, size: ranks.size }, is_longer)
  }

  id
}

// Returns the nodes that are in use, each after all those that it links to.
pub fn Plan.leaves_first(self) -> List<NodeId> {
  var order = List<NodeId>(), is_seen = List.filled(@nodes.size, false)
  if @nodes.is_empty() { return order }

  var steps: List<SearchStep> = [:enter(root)]
  while steps.pop() is some(step) {
    match step {
      :leave(id) => order.push(id)
      :enter(link) => {
        id = @resolve(link)
        if is_seen[id] { continue }
        is_seen[id] = true
        steps.push(:leave(id))
        if @nodes[id].branch is some(branch) {
          for target in branch.targets { steps.push(:enter(target)) }
        }

        if @nodes[id].next is some(next) { steps.push(:enter(next)) }
      }
    }
  }

  order
}

// The search keeps its own stack, since a path can be as long as the list of signatures.
type SearchStep = enter(NodeId) | leave(NodeId)
