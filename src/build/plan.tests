import random
import ../../filetypes { bytes_at, masked_bytes_at }
import ../../tests/catalogs
import ../../tests/samples
import ../signature { ByteTest, Signature }

fn plan_of(patterns: [List<ByteTest>], spare: Int = 1 << 20) -> Plan {
  candidates = Candidates.of(patterns.map(tests => Signature { type_name: "", tests }), :fixed)
  grow(candidates, smallest_size(candidates.ranked.size) + spare)
}

fn Plan.used(self) -> List<Node> { @leaves_first().map(id => @nodes[id]) }
fn Plan.branch_count(self) -> Int { @used().count(node => node.fork is not none) }

fn Plan.longest_list(self) -> Int? {
  @used().filter(node => node.fork is none).map(node => Int(node.ranks.size)).max()
}

fn three_digit_numbers(spacing: Size) -> List<List<ByteTest>> {
  List.filled_by(1000, number => {
    List.filled_by(3, i => ByteTest { offset: i * spacing, value: number.zero_pad(3)[i] })
  })
}

test "neighboring bytes need only one branch" {
  plan = plan_of(three_digit_numbers(1))
  expect plan.branch_count() == 1 and (plan.longest_list() else 0) <= divide.short_list_size
}

test "where there's no room for a wide branch, a narrow one is made" {
  expect plan_of(three_digit_numbers(1), 400).longest_list() == 100
}

test "candidates that only expect zeros still share a way" {
  zeros = List.filled_by(20, i => bytes_at(i % 2, [0]) + bytes_at(100 + i, [0]))
  expect plan_of(zeros).ways.size == 2
}

test "lists get shorter as the room grows" {
  patterns = three_digit_numbers(10)
  longest = [0, 400, 3000, 30_000].map(spare => plan_of(patterns, spare).longest_list() else 0)
  expect longest == [1000, 100, 10, 0]
}

test "candidates at unrelated offsets add to the graph, and don't multiply it" {
  plan = plan_of(List.filled_by(200, i => bytes_at(i / 10, [u8(i)])))
  expect plan.branch_count() == 20 and plan.used().size == 20
}

test "a lone candidate gets a gate, and a family shares one" {
  family = ["a", "b", "c"].map(kind => bytes_at(100, "RIFF") + bytes_at(200 + kind[0], kind))
  plan = plan_of(family + [bytes_at(0, [0]) + bytes_at(50, "!")])
  expect plan.ways.map(way => (way.filter.offset(), way.ranks.size)) == [(100, 3), (50, 1)]
  expect plan.branch_count() == 0 and plan.rest is none
}

test "arms that leave the same candidates lead to one branch" {
  // The first three ignore case, so the root has arms for both a and A.
  any_case = ["A1", "A2", "A3"].map(word => masked_bytes_at(0, word, [0xdf, 0xff]))
  plan = plan_of(any_case + ["w", "x", "y", "z"].map(word => bytes_at(0, word)))
  :node(first) = plan.way_targets[0] else panic("the screen links to a record")
  fork = plan.nodes[first].fork else panic("the screen links to a list")
  shared = fork.targets.filter(target => target is :node(_))
  expect fork.targets.size == 6 and shared.size == 2 and shared[0] == shared[1]
  expect plan.branch_count() == 2
}

fn expect_sound_plan(seed: u64, count: u8, spare: u16) {
  var rng = random.new(seed)
  candidates = Candidates.of(samples.random_signatures(edit rng, count), :fixed)
  room = smallest_size(candidates.ranked.size) + spare
  plan = grow(candidates, room)

  var size = 0, jobs = Set<Job>()
  for node in plan.used() {
    size += if node.fork is some(fork) {
      layout.branch_size(fork.selector, fork.targets.size)
    } else {
      layout.list_size(node.ranks.size)
    }

    next = node.next.map(link => plan.resolve(link))
    is_new = jobs.add(Job { ranks: node.ranks, next, selector: node.fork?.selector })
    expect is_new
  }

  gate_count = plan.ways.count(way => way.filter is :gate(_))
  if not plan.ways.is_empty() {
    size += layout.screen_size(plan.ways.size - gate_count, gate_count)
  }

  expect size == plan.size and size <= room
}

test "a plan knows its size, stays in its room and has no two nodes alike" (
  seed: u64,
  count: u8,
  spare: u16,
) {
  expect_sound_plan(seed, count, spare)
}

test "nodes that only become alike when their next lists are divided are shared too" {
  expect_sound_plan(12_652_732_959_416_370_801, 218, 7921)
}

// The effort that went on lists which could have been divided, and weren't.
fn Plan.wasted_effort(self, candidates: Candidates) -> Int {
  var divider = Divider.new(candidates), wasted = @effort
  for id, node in @nodes {
    if node.fork is not none or node.ranks.size <= divide.short_list_size { continue }
    if id == root
        or @replacements.has(id)
        or divider.divide(candidates, node.ranks, false).is_empty() {
      wasted -= node.ranks.size
    }
  }

  wasted
}

test "however often masks copy the candidates, running out of room wastes little effort" (
  seed: u64,
  count: u8,
) {
  var rng = random.new(seed)
  shape = catalogs.Shape.all[rng.below(catalogs.Shape.all.size)]
  for signatures in [
    samples.random_signatures(edit rng, count),
    catalogs.signatures(edit rng, shape, count),
  ] {
    candidates = Candidates.of(signatures, :fixed)
    plan =
      grow(candidates, smallest_size(candidates.ranked.size) + rng.below(1 << (8 + rng.below(11))))
    expect plan.wasted_effort(candidates) <= 2 * signatures.size
  }
}

test "an ordinary family is still divided after loose masks have run out of room" {
  var rng = random.new(1)
  loose = List.filled_by(100, _ => catalogs.loose_tests(edit rng, 24))
  family = List.filled_by(10, i => bytes_at(100, "RIFF") + bytes_at(200, [u8(i)]))
  plan = plan_of(loose + family, 100_000)
  lists = plan.used().filter(node => node.fork is none)
  expect not plan.lacked_room.is_empty()
  expect lists.all(list => list.ranks.all(rank => rank < loose.size))
}
