      0 ms  north sends table to boards, offcuts, queue
     12 ms  north: table committed
              boards: yes, oak becomes 600mm
              offcuts: yes, count becomes 1
              queue: yes, saw gains table at place 1
    100 ms  south sends bench to boards, queue
    112 ms  south: bench aborted
              boards: no, oak is 600mm (can't subtract 900mm)
              queue: yes, saw gains bench at place 2
    200 ms  south sends shelf to boards, queue
    212 ms  south: shelf committed
              boards: yes, oak becomes 200mm
              queue: yes, saw gains shelf-left,shelf-right at place 2
    300 ms  north sends next to queue
    312 ms  north: next committed
              queue: yes, saw gives table

Requests
  table  committed  boards: oak becomes 600mm; offcuts: count becomes 1; queue: saw gains table at place 1
  bench  aborted    boards: no, oak is 600mm (can't subtract 900mm)
  shelf  committed  boards: oak becomes 200mm; queue: saw gains shelf-left,shelf-right at place 2
  next   committed  queue: saw gives table

Cells
  boards/oak     200mm
  offcuts/count  1
  queue/saw      shelf-left,shelf-right
