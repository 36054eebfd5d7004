"""Prints the fixed-offset signatures of a magic.mgc (version 18), as a catalog for scan.stet.

Each line has a name, a priority and tests, between tabs. A test is OFFSET:VALUE:MASK.
"""

import struct
import sys

ENTRY_SIZE = 376
STRING = 5
RELATIVE_OR_INDIRECT = 0x87
IGNORES_CASE = 12 << 32
NUMBERS = {
    1: (1, "little"), 2: (2, "little"), 4: (4, "little"), 7: (2, "big"), 8: (4, "big"),
    10: (2, "little"), 11: (4, "little"), 24: (8, "little"), 25: (8, "little"), 26: (8, "big"),
}


def tests_of(entry):
    """Returns an entry's tests, or None unless it expects certain bytes at a fixed offset."""
    flags, relation, size, kind, mask_op, offset, mask = struct.unpack_from("<2xBxcBB2xB2xi8xQ", entry)
    if relation != b"=" or flags & RELATIVE_OR_INDIRECT or offset < 0:
        return None
    if kind == STRING:
        values = entry[32:32 + size]
        masks = [0xDF if mask & IGNORES_CASE and bytes([v]).isalpha() else 0xFF for v in values]
    elif kind in NUMBERS and (mask == 0 or mask_op == 0):
        size, order = NUMBERS[kind]
        values = int.from_bytes(entry[32:32 + size], "little").to_bytes(size, order)
        masks = ((mask or -1) % 256**size).to_bytes(size, order)
    else:
        return None
    return [f"{offset + i}:{values[i]}:{masks[i]}" for i in range(size)]


with open(sys.argv[1], "rb") as file:
    database = file.read()

# An entry refines the latest one at each lower level.
path = []
for index in range(1, 1 + struct.unpack_from("<I", database, 8)[0]):
    entry = database[index * ENTRY_SIZE:(index + 1) * ENTRY_SIZE]
    level = entry[0]
    words = entry[160:224].split(b"\0")[0].decode("latin1").split()
    path[level:] = [(tests_of(entry), words)]
    if words and all(tests for tests, _ in path):
        name = " ".join(word for _, words in path for word in words)
        tests = [test for tests, _ in path for test in tests]
        print(name, 10 * len(path[0][0]) + level, " ".join(tests), sep="\t")
