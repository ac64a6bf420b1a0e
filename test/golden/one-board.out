      0 ms  north sends table to boards, queue, offcuts
      0 ms  south sends shelf to boards, queue, offcuts
     12 ms  north: table committed
              boards: yes
              queue: yes, saw is running
              offcuts: yes
     12 ms  south: shelf aborted
              boards: no, oak-17 is locked
              queue: no, length is locked
              offcuts: no, oak-17 is locked
     78 ms  south: shelf (attempt 2) aborted
              boards: no, oak-17 is table (expected free)
              queue: no, length is 1 (expected 0)
              offcuts: yes

Requests
  table  committed
  shelf  aborted    boards: no, oak-17 is table (expected free); queue: no, length is 1 (expected 0)

Cells
  boards/oak-17   table
  offcuts/oak-17  600mm
  queue/1         table
  queue/length    1
  queue/saw       running
