# Two orders want one board, and the first counter dies just after it sends its order.
server boards queue
counter north south
set boards/oak free

request table from north at 0
  compare boards/oak free
  write boards/oak sold
  append queue/saw table
crash north at 1

request shelf from south at 200
  compare boards/oak free
  write boards/oak sold
  append queue/saw shelf
