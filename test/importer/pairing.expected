pair: 4-abc
unmatched left: 1
unmatched left: 20
unmatched right: abcdefghi
median: -1
refused: the left list is out of order: item 2 has a smaller key than the one before: 20, 4
