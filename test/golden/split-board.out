      0 ms  north sends table to boards
     10 ms  boards has oak locked, and can't set it
     12 ms  north: table committed
              boards: yes, oak becomes 1800mm
    100 ms  boards sets oak to 1500mm (was 1800mm)
    200 ms  south sends bench to boards
    212 ms  south: bench aborted
              boards: no, oak is 1500mm (can't subtract 1600mm)

Requests
  table  committed  boards: oak becomes 1800mm
  bench  aborted    boards: no, oak is 1500mm (can't subtract 1600mm)

Cells
  boards/oak  1500mm
