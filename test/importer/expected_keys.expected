one key: 3 is at 3
a list: 100 is at 101
a list: 112 is at 113
a list: 300 is at 301
