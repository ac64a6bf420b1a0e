      0 ms  north sends table to boards, queue
      1 ms  north crashes
    142 ms  recovery: table committed
              boards: yes
              queue: yes, saw gains table at place 1
    200 ms  south sends shelf to boards, queue
    212 ms  south: shelf aborted
              boards: no, oak is sold (expected free)
              queue: yes, saw gains shelf at place 2

Requests
  table  committed  queue: saw gains table at place 1
  shelf  aborted    boards: no, oak is sold (expected free)

Cells
  boards/oak  sold
  queue/saw   table
