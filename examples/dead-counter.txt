# Three counters die, each just after it sends a request. The recovery node settles all three.
server boards offcuts queue
counter north south east

set boards/oak-17 free
set boards/ash-4 free
set boards/elm-9 sold

# Every server gets this one and votes yes, so it commits without its counter.
request table from north at 0
  compare boards/oak-17 free
  write boards/oak-17 table
  write offcuts/oak-17 600mm
  write queue/1 oak-17
crash north at 1

# The queue's part is held up, so its vote is forced to no. The part arrives at 1405 ms.
request shelf from south at 1000
  compare boards/ash-4 free
  write boards/ash-4 shelf
  write queue/2 ash-4
delay south to queue by 400 from 1000 until 1001
crash south at 1001

# This board is sold, so the offcut and the queue entry aren't written either.
request bench from east at 2000
  compare boards/elm-9 free
  write boards/elm-9 bench
  write offcuts/elm-9 250mm
  write queue/3 elm-9
crash east at 2001
