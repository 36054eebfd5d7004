"""Prints the signatures of shared-mime-info's file mime/magic, as a catalog for scan.stet.

Each line is as in from_libmagic.py, and then has a tab and its searches. A search is
FIRST:LAST:VALUES:MASKS, with the last two in hexadecimal.
"""

import re
import sys

SECTION = re.compile(rb"\[(\d+):(.*)\]\n")
RULE_START = re.compile(rb"(\d*)>(\d+)=(..)", re.DOTALL)
RULE_END = re.compile(rb"(?:~\d+)?(?:\+(\d+))?\n")


def rules_of(data):
    """Yields each rule's depth, type and priority, and its range, values and masks."""
    at = data.index(b"\n") + 1
    while at < len(data):
        if section := SECTION.match(data, at):
            name, priority, at = section[2].decode(), int(section[1]), section.end()
        start = RULE_START.match(data, at)
        first, size = int(start[2]), int.from_bytes(start[3], "big")
        at = start.end() + size
        values, masks = data[start.end():at], b"\xff" * size
        if data[at] == ord("&"):
            masks, at = data[at + 1:at + 1 + size], at + 1 + size
        end = RULE_END.match(data, at)
        at = end.end()
        yield int(start[1] or 0), name, priority, (first, first + int(end[1] or 1) - 1, values, masks)


with open(sys.argv[1], "rb") as file:
    rules = list(rules_of(file.read()))

# A rule refines the latest one at each lower depth, and only one that isn't refined is a signature.
path = []
for (depth, name, priority, rule), following in zip(rules, rules[1:] + [(0,)]):
    path[depth:] = [rule]
    if following[0] > depth:
        continue
    tests, searches = [], []
    for first, last, values, masks in path:
        if first == last:
            tests += [f"{first + i}:{values[i]}:{masks[i]}" for i in range(len(values))]
        else:
            searches.append(f"{first}:{last}:{values.hex()}:{masks.hex()}")
    print(name, priority, " ".join(tests), " ".join(searches), sep="\t")
