skipped: weak 300
pair: 100-abc
pair: 112-abcdefghi
unmatched left: 300
refused: key 112 falls
refused: the mark after 300
refused: 300 is too far
