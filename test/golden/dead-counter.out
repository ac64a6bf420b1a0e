      0 ms  north sends table to boards, offcuts, queue
      1 ms  north crashes
    142 ms  recovery: table committed
              boards: yes
              offcuts: yes
              queue: yes
   1000 ms  south sends shelf to boards, queue
   1001 ms  south crashes
   1144 ms  recovery: shelf aborted
              boards: yes
              queue: no, forced
   2000 ms  east sends bench to boards, offcuts, queue
   2001 ms  east crashes
   2142 ms  recovery: bench aborted
              boards: no, elm-9 is sold (expected free)
              offcuts: yes
              queue: yes

Requests
  table  committed
  shelf  aborted    queue: no, forced
  bench  aborted    boards: no, elm-9 is sold (expected free)

Cells
  boards/ash-4    free
  boards/elm-9    sold
  boards/oak-17   table
  offcuts/oak-17  600mm
  queue/1         oak-17
