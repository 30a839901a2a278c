skipped: overruled(0) 112
reason: overruled by 300
known: 300 is mark 1
refused: the mark after 300
