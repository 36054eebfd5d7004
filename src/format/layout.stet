// The format of a graph, which is what a caller saves and loads. Its main part is a decision
// diagram, which finds the best of some signatures by their fixed tests. Numbers are little-endian,
// and an address is a u32 that counts bytes from the start of its diagram.
//
//   header    the magic, a checksum, and the addresses of the records, the nodes and the root
//   names     each different type name, in UTF-8
//   records   one for each candidate, best first, so the lower of two addresses outranks the other
//   nodes     lists and branches, which only link to lower addresses, so that every walk ends
//   screen    the root, unless the diagram is just a plain list
//
// A graph that has no searches is just one diagram. One that has any is a magic of its own, a
// checksum and a bundle (bundle.stet) of these sections.
//
//   fixed     a diagram of the signatures that have no searches
//   list      a diagram that's a plain list of the others, which are called searchers
//   entries   a bundle with each searcher's patterns, best first
//   batches   a bundle of the sieves by which searchers share their work, if there was room

import crc
import ../signature { Offset, Signature }
import ./bundle
import ./selector { Selector }

// As the address of a node, this says that the walk is over.
pub const no_node: u32 = 0

// As the address of a record, this is outranked by every real one.
pub const no_record: u32 = 0xffff_ffff

pub const address_size = 4
pub const max_graph_size = 0xffff_ffff

// The first four bytes label the format. A graph in the first format is read as one in the second
// is, and just has fewer kinds of node. The third is for a graph with searches.
pub const first_magic: [u8] = "FTG1"
pub const magic: [u8] = "FTG2"
pub const search_magic: [u8] = "FTG3"

// Every lookup asks whether its graph has searches, and this way that takes one comparison.
pub const search_magic_bits = search_magic.load_le32(0)

// The rest of the header.
pub const header_checksum = 4
pub const header_records = 8
pub const header_nodes = 12
pub const header_root = 16
pub const header_size = 20

// The rest of a graph with searches.
pub const header_sections = 8
pub const section_fixed = 0
pub const section_list = 1
pub const section_entries = 2
pub const section_batches = 3
pub const section_count = 4

// A diagram's checksum, or a graph's, is the CRC-32 of everything after it.
pub fn checksum(bytes: [u8]) -> u32 {
  require bytes.size >= header_size

  crc.crc32(0, bytes[header_records..])
}

// A record has four u32s, and then its words.
pub const record_word_count = 0
pub const record_signature_index = 4
pub const record_name = 8
pub const record_name_size = 12
pub const record_words = 16
pub const word_size = 24

// Every node starts with three u32s: the best record that can be reached from it, the next node,
// and its kind.
pub const node_best = 0
pub const node_next = 4
pub const node_kind = 8
pub const node_head_size = 12

// Any other kind is a list with that many entries.
pub const kind_byte_branch: u32 = 0
pub const kind_screen: u32 = 0xffff_fffe
pub const kind_branch: u32 = 0xffff_ffff

// A list goes on with the addresses of its records, best first.
pub const list_entries = node_head_size

// A branch has its selector, a cell for each 32 of its slots, and a target for each slot that's in
// use. A cell is two u32s: a bit for each such slot, and how far into the branch its first target
// is. A target is a node, or else a record to try before the branch's next node.
pub const branch_place = 12
pub const branch_mask = 20
pub const branch_multiplier = 28
pub const branch_cells = 36
pub const cell_size = 8
pub const slots_per_cell = 32

// Only the root can be a screen, which sends a file down any number of ways, and then to its next
// node. For a file that's in memory, it has room for u16 offsets to prefetch, and then the ways.
// The addresses of branches come first and the gates second, each in the order of their offsets.
// For a file that's read on demand, it has the same ways again, as questions.
pub const screen_branch_count = 12
pub const screen_gate_count = 16
pub const screen_prefetch_count = 20
pub const screen_prefetches = 21
pub const max_prefetches = 24
pub const screen_branches = screen_prefetches + 2 * max_prefetches

// A gate has a word, and a target for the files that pass it.
pub const gate_target = word_size
pub const gate_size = word_size + address_size

// A question has the best record that its target leads to, that target, the place of one byte, and
// a bit for each value of the byte that may lead to a match.
pub const question_best = 0
pub const question_target = 4
pub const question_place = 8
pub const question_answers = 16
pub const question_size = 48

// An entry has the address of its record in the list, the address of the best fixed record that it
// outranks, and a bundle of its patterns.
pub const entry_record = 0
pub const entry_rival = 4
pub const entry_patterns = 8

pub fn entry_size(given: Signature) -> Int {
  claim if given.has_searches() { address_size + result == signature.search_room(given) }

  content = given.searches.sum(search => pattern_size(search.values.size))
  entry_patterns + bundle.size(given.searches.size, content)
}

// A pattern has the place of its first start, a u16 for how much later its last is, its values, and
// a mask for each of those. The place's low byte is one less than the number of values.
pub const pattern_place = 0
pub const pattern_spread = 8
pub const pattern_values = 10

pub inline fn pattern_size(value_count: Size) -> Int { pattern_values + 2 * value_count }

// Searchers are looked up this many at a time, so that a lookup's marks fit on the stack.
pub const batch_size = 8192

// A batch is a bundle of its members, which are a u64 each, and then its sieves. A member names its
// sieve by that position.
pub const batch_members = 0
pub const member_size = 8
pub const no_sieve: u8 = 0
pub const first_sieve = 1
pub const max_sieves = 255

// A member's fields begin at these bits, and each goes on until the next. Versions from before
// prechecks wrote 0 in the top byte, and refuse a graph that has anything else.
pub const member_sieve_bit = 0
pub const member_before_bit = 8
pub const member_followers_bit = 16
pub const member_after_bit = 32
pub const member_prechecks_bit = 56
pub const member_after_mask = (u32(1) << (member_prechecks_bit - member_after_bit)) - 1

// A sieve is a bundle of its head, its slots and its keys. The head has the place of its start,
// whose low byte is the hash's shift, and then a u64 mask and a flag. Each slot is a u16 for the
// position of its first key, and there's one more for the end. A key is a u64, and a u16 for its
// member.
pub const sieve_head = 0
pub const sieve_slots = 1
pub const sieve_keys = 2
pub const sieve_part_count = 3
pub const sieve_place = 0
pub const sieve_mask = 8
pub const sieve_is_for_tests = 16
pub const sieve_head_size = 17
pub const slot_size = 2
pub const key_member = 8
pub const key_size = 10

pub inline fn screen_size(branch_count: Size, gate_count: Size) -> Int {
  screen_branches
    + branch_count * (address_size + question_size)
    + gate_count * (gate_size + question_size)
}

pub fn record_size(word_count: Size) -> Int { record_words + word_count * word_size }
pub fn list_size(entry_count: Size) -> Int { list_entries + entry_count * address_size }

pub fn branch_size(selector: Selector, target_count: Size) -> Int {
  branch_cells + selector.cell_count() * cell_size + target_count * address_size
}

// A place is a u64 with an offset above one byte, such as a word's tested bits.
pub fn to_place(offset: Offset, low_byte: u8) -> u64 { (u64(offset) << 8) | u64(low_byte) }
pub inline fn from_place(place: u64) -> (Offset, u8) { (Int(place >> 8), u8.wrap(place)) }
