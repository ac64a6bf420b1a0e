# Three orders cut from one board and join the saw's queue. None has to know what either holds.
server boards offcuts queue
counter north south

set boards/oak 2400mm

request table from north at 0
  subtract boards/oak 1800mm
  add offcuts/count 1
  append queue/saw table

# Only 600mm is left, so this one doesn't join the queue either.
request bench from south at 100
  subtract boards/oak 900mm
  append queue/saw bench

request shelf from south at 200
  compare boards/oak at least 500mm
  subtract boards/oak 400mm
  append queue/saw shelf-left,shelf-right

request next from north at 300
  take queue/saw
