# Two counters want the same board at the same moment. One gets it, and the other leaves no trace.
server boards offcuts queue
counter north south

set boards/oak-17 free
set queue/length 0
set queue/saw running

request table from north at 0
  compare boards/oak-17 free
  compare queue/length 0
  read queue/saw
  write boards/oak-17 table
  write offcuts/oak-17 600mm
  write queue/length 1
  write queue/1 table

request shelf from south at 0
  compare boards/oak-17 free
  compare queue/length 0
  write boards/oak-17 shelf
  write offcuts/oak-17 150mm
  write queue/length 1
  write queue/1 shelf
