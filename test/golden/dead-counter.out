      0 ms  north sends table to boards, offcuts, queue
      1 ms  north crashes
    142 ms  recovery: table committed
              boards: yes
              offcuts: yes
              queue: yes
   1000 ms  south sends shelf to boards, queue
   1001 ms  south crashes
   1144 ms  recovery: shelf aborted
              boards: yes
              queue: no, forced
   2000 ms  east sends bench to boards, offcuts, queue
   2001 ms  east crashes
   2142 ms  recovery: bench aborted
              boards: no, elm-9 is sold (expected free)
              offcuts: yes
              queue: yes
