# The oak turns out to be split, so the yard keys in what's left of it.
server boards
counter north south

set boards/oak 2400mm

request table from north at 0
  subtract boards/oak 600mm

# The table still has the oak locked at 10 ms, so it takes a second try.
set boards/oak 1500mm at 10
set boards/oak 1500mm at 100

request bench from south at 200
  subtract boards/oak 1600mm
