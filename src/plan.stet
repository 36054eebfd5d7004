// Grows the graph from one plain list, by dividing its longest list for as long as there's room.
//
// Every node means "try these candidates, and then go on to the next node", and a walk remembers
// the best match so far. So the candidates that don't test a branch's offset aren't copied into
// each of its arms. They wait in its next node, where all the arms meet again.

import bitset { BitSet }
import ./branch { Branch }
import ./candidates { Candidates, Rank }
import ./divide { Divider }
import ./layout { Selector, Word }
import ./screen
import ./split { Split }

// A position in a plan's nodes.
pub type NodeId = Size

// A node without a fork is a list. Its ranks rise, and there's at least one.
pub data Node { ranks: List<Rank>, next: NodeId?, fork: Fork? = none }

// What a branch becomes in the graph. It has a target for each of its slots.
pub data Fork { selector: Selector, slots: List<u64>, targets: List<Target> }

// An arm with one candidate needs no node.
pub type Target = record(Rank) | node(NodeId)

// Only a file that passes the word can match the target's candidates.
pub data Gate { word: Word, target: Target }

// Two nodes with the same job would be identical, so only one is made.
data Job { ranks: List<Rank>, next: NodeId?, selector: Selector? = none }

pub type Plan {
  pub readonly nodes: List<Node> = [],

  // A lookup tries each of the screen's branches and gates, and then a list of the rest.
  pub readonly branches: List<NodeId> = [],
  pub readonly gates: List<Gate> = [],
  pub readonly rest: NodeId? = none,

  // The bytes that the nodes take when they're packed, apart from those that were replaced.
  pub readonly size: Int = 0,

  // The first of the branches that replaced each list that has been divided.
  replacements: Map<NodeId, NodeId> = Map(),
  by_job: Map<Job, NodeId> = Map(),
  undivided: Heap<LongList> = Heap(),
}

data LongList { id: NodeId, size: Size }

// A plan starts with this node, unless it has no candidates.
pub const root: NodeId = 0

// The size of the smallest plan, which is one list.
pub fn smallest_size(candidate_count: Size) -> Int {
  if candidate_count == 0 { 0 } else { layout.list_size(candidate_count) }
}

pub fn grow(candidates: Candidates, room: Int) -> Plan {
  require smallest_size(candidates.ranked.size) <= room

  var plan = Plan {}
  if candidates.ranked.is_empty() { return plan }

  // The root isn't shared, or an arm that keeps every candidate would lead back to it.
  plan.rest = plan.add_list(List.filled_by(candidates.ranked.size, rank => Rank(rank)), none)
  var divider = Divider.new(candidates)
  while plan.undivided.pop(is_longer) is some(list) {
    splits = divider.divide(candidates, plan.nodes[list.id].ranks, list.id == root)
    if list.id == root {
      plan.replace_root(candidates, splits, room)
    } else {
      plan.replace_list(list.id, splits, room)
    }
  }

  plan
}

fn is_longer(a: LongList, b: LongList) -> Bool { (a.size, b.id) > (b.size, a.id) }

// Returns the node that a link leads to now.
pub fn Plan.resolve(self, id: NodeId) -> NodeId { @replacements.get(id) else id }

// A branch, and all the candidates in its arms.
data Choice { ranks: List<Rank>, branch: Branch }

// Replaces a list with a branch for each split that fits, followed by a list of what's left.
fn Plan.replace_list(edit self, id: NodeId, take splits: List<Split>, room: Int) {
  choices = @affordable(id, splits, room - @size)
  if choices.is_empty() { return }

  @size -= layout.list_size(@nodes[id].ranks.size)
  first = @add_chain(choices, without_chosen(@nodes[id].ranks, choices), @nodes[id].next)
  @replacements[id] = first else panic("a chain with a branch isn't empty")
}

// Like replace_list, but the splits with few arms and the candidates that are left get gates.
fn Plan.replace_root(edit self, candidates: Candidates, take splits: List<Split>, room: Int) {
  narrow = splits.filter(split => split.arms.size <= screen.most_gates_per_split)
  splits.retain(split => split.arms.size > screen.most_gates_per_split)
  var choices = @affordable(root, splits, room - @size - layout.screen_size(splits.size, 0))
  var rest = without_chosen(@nodes[root].ranks, choices)

  var left = room - @size - choices.sum(most_growth) - layout.screen_size(choices.size, 0)
  var gated = BitSet.new()
  for split in narrow {
    cost = split.arms.sum(arm => layout.gate_size + target_size(arm.ranks))
    if cost > left { continue }
    left -= cost
    for arm in split.arms { @add_gate(screen.key_word(split, arm.key), arm.ranks) }
    for rank in split.ranks { gated.add(rank) }
  }

  for rank in rest {
    if gated.has(rank) or layout.gate_size > left { continue }
    @add_gate(screen.rarest_word(candidates.words_of(rank)) else continue, [rank])
    left -= layout.gate_size
    gated.add(rank)
  }

  rest.retain(rank => not gated.has(rank))
  if rest.size == candidates.ranked.size { return }
  choices.sort_by(choice => choice.branch.selector.offset)
  @branches = choices.map(choice => @shared_branch(choice, none))
  @rest = @add_chain([], rest, none)
  @size += layout.screen_size(@branches.size, @gates.size)
    - layout.list_size(candidates.ranked.size)
}

fn Plan.add_gate(edit self, word: Word, ranks: [Rank]) {
  target = @shared_target(ranks, none)
  @gates.push(Gate { word, target })
}

fn without_chosen(ranks: [Rank], choices: [Choice]) -> List<Rank> {
  taken = Set.of(choices.flat_map(choice => choice.ranks))
  ranks.filter(rank => not taken.has(rank))
}

// Links the branches, a list of the rest and the node after them, and returns the first of those.
fn Plan.add_chain(edit self, choices: [Choice], rest: [Rank], after: NodeId?) -> NodeId? {
  var next = after
  if not rest.is_empty() { next = @shared_list(rest, next) }
  for choice in reverse choices { next = @shared_branch(choice, next) }
  next
}

// Takes a list's splits in order, and passes over any that there's no longer room for.
fn Plan.affordable(self, id: NodeId, take splits: List<Split>, room: Int) -> List<Choice> {
  var chosen = List<Choice>(), left = room
  for split in take splits {
    choice = Choice { ranks: split.ranks, branch: Branch.of(split) }

    // If keys collide so that one arm keeps the whole list, that arm would lead back to it.
    if id != root and choice.branch.arms.any(arm => arm.ranks.size == @nodes[id].ranks.size) {
      continue
    }

    cost = most_growth(choice)
    if cost > left { continue }
    left -= cost
    chosen.push(choice)
  }

  chosen
}

// What a branch adds to the graph, if it shares nothing with the nodes that are already there.
fn most_growth(choice: Choice) -> Int {
  arms = choice.branch.arms
  layout.branch_size(choice.branch.selector, arms.size)
    - layout.address_size * choice.ranks.size
    + arms.sum(arm => target_size(arm.ranks))
}

fn target_size(ranks: [Rank]) -> Int {
  if ranks.size == 1 { 0 } else { layout.list_size(ranks.size) }
}

fn Plan.shared_branch(edit self, choice: Choice, next: NodeId?) -> NodeId {
  Branch { selector, arms } = choice.branch
  job = Job { ranks: choice.ranks, next, selector }
  if @by_job.get(job) is some(existing) { return existing }

  targets = arms.map(arm => @shared_target(arm.ranks, next))
  id = @nodes.size
  @nodes.push(Node {
    ranks: choice.ranks,
    next,
    fork: Fork { selector, slots: arms.map(arm => arm.key), targets },
  })

  @size += layout.branch_size(selector, arms.size)
  @by_job[job] = id
  id
}

fn Plan.shared_target(edit self, ranks: [Rank], next: NodeId?) -> Target {
  if ranks is [only] { :record(only) } else { :node(@shared_list(ranks, next)) }
}

fn Plan.shared_list(edit self, ranks: [Rank], next: NodeId?) -> NodeId {
  job = Job { ranks, next }
  if @by_job.get(job) is some(existing) { return existing }

  id = @add_list(ranks, next)
  @by_job[job] = id
  id
}

fn Plan.add_list(edit self, ranks: [Rank], next: NodeId?) -> NodeId {
  id = @nodes.size
  @nodes.push(Node { ranks, next })
  @size += layout.list_size(ranks.size)
  if ranks.size > divide.short_list_size {
    @undivided.push(LongList { id, size: ranks.size }, is_longer)
  }

  id
}

pub fn Plan.has_screen(self) -> Bool { not (@branches.is_empty() and @gates.is_empty()) }

pub fn Plan.offsets_always_read(self) -> List<Int> {
  @gates.map(gate => Int(gate.word.offset))
    + @branches.filter_map(id => @nodes[id].fork.map(fork => Int(fork.selector.offset)))
}

// Returns the nodes that are in use, each after all those that it links to.
pub fn Plan.leaves_first(self) -> List<NodeId> {
  var order = List<NodeId>(), is_seen = List.filled(@nodes.size, false)
  var steps = @branches.map(id => SearchStep.enter(id))
  if @rest is some(id) { steps.push(:enter(id)) }
  for gate in @gates {
    if gate.target is :node(id) { steps.push(:enter(id)) }
  }

  while steps.pop() is some(step) {
    match step {
      :leave(id) => order.push(id)
      :enter(link) => {
        id = @resolve(link)
        if is_seen[id] { continue }
        is_seen[id] = true
        steps.push(:leave(id))
        if @nodes[id].fork is some(fork) {
          for target in fork.targets {
            if target is :node(arm) { steps.push(:enter(arm)) }
          }
        }

        if @nodes[id].next is some(next) { steps.push(:enter(next)) }
      }
    }
  }

  order
}

// The search keeps its own stack, since a path can be as long as the list of signatures.
type SearchStep = enter(NodeId) | leave(NodeId)
