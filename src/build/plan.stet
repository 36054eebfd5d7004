// Grows the diagram from one plain list, by dividing its longest list for as long as there's room.
//
// Every node means "try these candidates, and then go on to the next node", and a walk remembers
// the best match so far. So the candidates that don't test a branch's offset aren't copied into
// each of its arms. They wait in its next node, where all the arms meet again.

import bitset { BitSet }
import ../format/layout
import ../format/selector { Selector }
import ./branch { Branch }
import ./candidates { Candidates, Rank }
import ./divide { Divider }
import ./screen_plan { Way }
import ./split { Split }

// A position in a plan's nodes.
pub type NodeId = Size

// A node without a fork is a list. Its ranks rise, and there's at least one.
pub data Node { ranks: List<Rank>, next: NodeId?, fork: Fork? = none }

// What a branch becomes in the diagram. It has a target for each of its slots.
pub data Fork { selector: Selector, slots: List<u64>, targets: List<Target> }

// An arm with one candidate needs no node.
pub type Target = record(Rank) | node(NodeId)

// Two nodes with the same job would be identical, so only one is made.
data Job { ranks: List<Rank>, next: NodeId?, selector: Selector? = none }

pub type Plan {
  pub readonly nodes: List<Node> = [],

  // The screen has these ways, each with a target, and leads on to a list of the rest.
  pub readonly ways: List<Way> = [],
  pub readonly way_targets: List<Target> = [],
  pub readonly rest: NodeId? = none,

  // The bytes that the nodes take when they're packed, apart from those that were replaced.
  pub readonly size: Int = 0,

  // The entries in all the lists that it has looked for splits of, which is where its time goes.
  effort: Int = 0,

  // The first of the branches that replaced each list that has been divided, or a node's twin.
  replacements: Map<NodeId, NodeId> = Map(),
  by_job: Map<Job, NodeId> = Map(),
  undivided: Heap<LongList> = Heap(),
  has_reused_a_branch: Bool = false,

  // The candidates that have been in a list which there was no room to divide.
  lacked_room: BitSet = BitSet.new(),

  // This is working space for shorten_list, which leaves it empty.
  is_taken: BitSet = BitSet.new(),
}

data LongList { id: NodeId, size: Size }

// A plan starts with this node, unless it has no candidates.
pub const root: NodeId = 0

// The size of the smallest plan, which is one list.
pub fn smallest_size(candidate_count: Size) -> Int {
  if candidate_count == 0 { 0 } else { layout.list_size(candidate_count) }
}

pub fn grow(candidates: Candidates, room: Int) -> Plan {
  require smallest_size(candidates.ranked.size) <= room

  var plan = Plan {}
  if candidates.ranked.is_empty() { return plan }

  // The root isn't shared, or an arm that keeps every candidate would lead back to it.
  plan.rest = plan.add_list(List.filled_by(candidates.ranked.size, rank => Rank(rank)), none)
  var divider = Divider.new(candidates)
  while plan.undivided.pop(is_longer) is some(list) {
    if plan.is_unlikely_to_fit(list.id) { continue }

    plan.effort += list.size
    width_limit = split.affordable_width(list.size, room - plan.size)
    splits = divider.divide(candidates, plan.nodes[list.id].ranks, list.id == root, width_limit)
    if list.id == root {
      plan.replace_root(screen_plan.choose_ways(candidates, splits, room - plan.size))
    } else {
      plan.replace_list(list.id, splits, room)
    }
  }

  if plan.has_reused_a_branch { plan.merge_twins() }
  plan
}

fn is_longer(a: LongList, b: LongList) -> Bool { (a.size, b.id) > (b.size, a.id) }

// Loose masks copy a candidate into thousands of lists, and when the room runs out, looking at each
// of those in vain would take most of a build's time. So a list is passed over if most of its
// candidates have lacked room before.
fn Plan.is_unlikely_to_fit(self, id: NodeId) -> Bool {
  ranks = @nodes[id].ranks
  2 * ranks.count(rank => @lacked_room.has(rank)) > ranks.size
}

// Returns the node that a link leads to now.
pub fn Plan.resolve(self, id: NodeId) -> NodeId {
  var current = id
  while @replacements.get(current) is some(newer) { current = newer }
  current
}

// Replaces the first list with a screen, followed by a list of what's left.
fn Plan.replace_root(edit self, take ways: List<Way>) {
  if ways.is_empty() { return }

  @rest = @shorten_list(root, ways.map(way => way.ranks[..]))
  @way_targets = ways.map(way => match way.filter {
    :branch(branch) => Target.node(@shared_branch(branch, none))
    :gate(_) => @shared_target(way.ranks, none)
  })

  gate_count = ways.count(way => way.filter is :gate(_))
  @size += layout.screen_size(ways.size - gate_count, gate_count)
  @ways = ways
}

// Replaces a list with a branch for each split that fits, followed by a list of what's left.
fn Plan.replace_list(edit self, id: NodeId, take splits: List<Split>, room: Int) {
  if splits.is_empty() { return }

  branches = affordable(splits, @nodes[id].ranks.size, room - @size)
  if branches.is_empty() {
    for rank in @nodes[id].ranks { @lacked_room.add(rank) }
    return
  }

  var next = @shorten_list(id, branches.map(branch => branch.ranks[..]))
  for branch in reverse branches[1..] { next = @shared_branch(branch, next) }
  @replacements[id] = @shared_branch(branches[0], next)
}

// Takes a list out of use, and returns the node that does its job without the taken candidates.
fn Plan.shorten_list(edit self, id: NodeId, taken: [[Rank]]) -> NodeId? {
  for group in taken {
    for rank in group { @is_taken.add(rank) }
  }

  rest = @nodes[id].ranks.filter(rank => not @is_taken.remove(rank))
  @size -= layout.list_size(@nodes[id].ranks.size)
  if rest.is_empty() { @nodes[id].next } else { @shared_list(rest, @nodes[id].next) }
}

// Takes a list's splits in order, and passes over any that there's no longer room for.
fn affordable(take splits: List<Split>, list_size: Size, room: Int) -> List<Branch> {
  var chosen = List<Branch>(), left = room
  for split in take splits {
    branch = Branch.of(split)

    // An arm that keeps the whole list, as it may if keys collide, would lead back to that list.
    if branch.arms.any(arm => arm.ranks.size == list_size) { continue }

    cost = branch.most_growth()
    if cost > left { continue }
    left -= cost
    chosen.push(branch)
  }

  chosen
}

fn Plan.shared_branch(edit self, branch: Branch, next: NodeId?) -> NodeId {
  Branch { ranks, selector, arms } = branch
  job = Job { ranks, next, selector }
  if @by_job.get(job) is some(existing) {
    @has_reused_a_branch = true
    return existing
  }

  targets = arms.map(arm => @shared_target(arm.ranks, next))
  fork = Fork { selector, slots: arms.map(arm => arm.key), targets }
  id = @nodes.size
  @nodes.push(Node { ranks, next, fork })
  @size += layout.branch_size(selector, arms.size)
  @by_job[job] = id
  id
}

fn Plan.shared_target(edit self, ranks: [Rank], next: NodeId?) -> Target {
  if ranks is [only] { :record(only) } else { :node(@shared_list(ranks, next)) }
}

fn Plan.shared_list(edit self, ranks: [Rank], next: NodeId?) -> NodeId {
  job = Job { ranks, next }
  if @by_job.get(job) is some(existing) { return existing }

  id = @add_list(ranks, next)
  @by_job[job] = id
  id
}

fn Plan.add_list(edit self, ranks: [Rank], next: NodeId?) -> NodeId {
  id = @nodes.size
  @nodes.push(Node { ranks, next })
  @size += layout.list_size(ranks.size)
  if ranks.size > divide.short_list_size {
    @undivided.push(LongList { id, size: ranks.size }, is_longer)
  }

  id
}

// If a list is replaced by a branch that has another use, two different links lead to that branch.
// The nodes that end in those links may then have the same job, and this keeps one of each.
fn Plan.merge_twins(edit self) {
  @size -= @size_in_use()
  var kept = Map<Job, NodeId>()
  for id in @leaves_first() {
    node = @nodes[id]
    next = node.next.map(link => @resolve(link))
    twin = kept.get_or_insert(Job { ranks: node.ranks, next, selector: node.fork?.selector }, id)
    if twin != id { @replacements[id] = twin }
  }

  @size += @size_in_use()
}

fn Plan.size_in_use(self) -> Int {
  @leaves_first().sum(id => match @nodes[id].fork {
    some(fork) => layout.branch_size(fork.selector, fork.targets.size)
    none => layout.list_size(@nodes[id].ranks.size)
  })
}

// Returns the nodes that are in use, each after all those that it links to.
pub fn Plan.leaves_first(self) -> List<NodeId> {
  var order = List<NodeId>(), is_seen = List.filled(@nodes.size, false)
  var steps = List<SearchStep>()
  if @rest is some(id) { steps.push(:enter(id)) }
  for target in @way_targets {
    if target is :node(id) { steps.push(:enter(id)) }
  }

  while steps.pop() is some(step) {
    match step {
      :leave(id) => order.push(id)
      :enter(link) => {
        id = @resolve(link)
        if is_seen[id] { continue }
        is_seen[id] = true
        steps.push(:leave(id))
        if @nodes[id].fork is some(fork) {
          for target in fork.targets {
            if target is :node(arm) { steps.push(:enter(arm)) }
          }
        }

        if @nodes[id].next is some(next) { steps.push(:enter(next)) }
      }
    }
  }

  order
}

// The search keeps its own stack, since a path can be as long as the list of signatures.
type SearchStep = enter(NodeId) | leave(NodeId)
