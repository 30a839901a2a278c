asked for: 10
asked for: 31
pairs: [(0, 0), (2, 1)]
