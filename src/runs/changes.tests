// Runs of the command with lengths, counts and queues.
import server/scenarios
import ../main { expect_output, yard }

test "the servers work out lengths, counts and queue places" with scenarios {
  input = """
    {yard}
    set boards/oak 2400mm
    request table from north at 0
      subtract boards/oak 1800mm
      add offcuts/count 1
      append queue/saw table
    request bench from south at 100
      subtract boards/oak 601mm
      add offcuts/count 1
      append queue/saw bench
    request shelf from east at 200
      append queue/saw shelf-left,shelf-right
      read queue/saw
      write offcuts/oak none
      subtract boards/oak 600mm
    """
  stdout = """
          0 ms  north sends table to boards, offcuts, queue
         12 ms  north: table committed
                  boards: yes, oak becomes 600mm
                  offcuts: yes, count becomes 1
                  queue: yes, saw gains table at place 1
        100 ms  south sends bench to boards, offcuts, queue
        112 ms  south: bench aborted
                  boards: no, oak is 600mm (can't subtract 601mm)
                  offcuts: yes, count becomes 2
                  queue: yes, saw gains bench at place 2
        200 ms  east sends shelf to queue, offcuts, boards
        212 ms  east: shelf committed
                  queue: yes, saw is table, saw gains shelf-left,shelf-right at place 2
                  offcuts: yes
                  boards: yes, oak becomes 0mm

    Requests
      table  committed  boards: oak becomes 600mm; offcuts: count becomes 1; queue: saw gains table at place 1
      bench  aborted    boards: no, oak is 600mm (can't subtract 601mm)
      shelf  committed  queue: saw gains shelf-left,shelf-right at place 2; boards: oak becomes 0mm

    Cells
      boards/oak     0mm
      offcuts/count  1
      offcuts/oak    none
      queue/saw      table,shelf-left,shelf-right

    """
  expect_output(input, stdout)
}

test "a comparison may give a least or a most" with scenarios {
  input = """
    {yard}
    set boards/oak 900mm
    request fits from north at 0
      compare boards/oak at least 900mm
      compare boards/yew at most 0mm
    request fails from south at 100
      compare boards/oak at most 899mm
      compare boards/yew at least 1
    """
  stdout = """
          0 ms  north sends fits to boards
         12 ms  north: fits committed
                  boards: yes
        100 ms  south sends fails to boards
        112 ms  south: fails aborted
                  boards: no, oak is 900mm (expected at most 899mm), yew is - (expected at least 1)

    Requests
      fits   committed
      fails  aborted    boards: no, oak is 900mm (expected at most 899mm), yew is - (expected at least 1)

    Cells
      boards/oak  900mm

    """
  expect_output(input, stdout)
}

test "an amount has to have the line's unit, and stay in range" with scenarios {
  input = """
    {yard}
    set boards/oak 900mm
    set boards/ash 2m
    set boards/elm sold
    set offcuts/count 999999998
    set offcuts/bin 07
    request fits from north at 0
      add offcuts/count 1
      compare offcuts/count at most 999999998
      compare boards/oak at least 900mm
      compare boards/yew at most 0mm
    request fails from south at 100
      subtract boards/oak 1000mm
      add boards/elm 5
      compare boards/ash at least 1mm
      compare boards/oak at least 1000mm
      add offcuts/count 1
      compare offcuts/bin at most 9
      subtract queue/slots 1
    """
  stdout = """
          0 ms  north sends fits to offcuts, boards
         12 ms  north: fits committed
                  offcuts: yes, count becomes 999999999
                  boards: yes
        100 ms  south sends fails to boards, offcuts, queue
        112 ms  south: fails aborted
                  boards: no, ash is 2m (expected at least 1mm), oak is 900mm (expected at least 1000mm), oak is 900mm (can't subtract 1000mm), elm is sold (can't add 5)
                  offcuts: no, bin is 07 (expected at most 9), count is 999999999 (can't add 1)
                  queue: no, slots is - (can't subtract 1)

    Requests
      fits   committed  offcuts: count becomes 999999999
      fails  aborted    boards: no, ash is 2m (expected at least 1mm), oak is 900mm (expected at least 1000mm), oak is 900mm (can't subtract 1000mm), elm is sold (can't add 5); offcuts: no, bin is 07 (expected at most 9), count is 999999999 (can't add 1); queue: no, slots is - (can't subtract 1)

    Cells
      boards/ash     2m
      boards/elm     sold
      boards/oak     900mm
      offcuts/bin    07
      offcuts/count  999999999

    """
  expect_output(input, stdout)
}

test "a take gives the front entry or the first equal one" with scenarios {
  input = """
    {yard}
    set boards/oak 600mm
    set queue/saw shelves,shelf,table,shelf
    set queue/planer door
    set queue/sander a,,b
    request cancel from north at 0
      take queue/saw shelf
      add boards/oak 400mm
    request next from south at 100
      take queue/saw
      take queue/planer
    request late from north at 200
      take queue/saw shelves
      take queue/planer
      append queue/sander door
      add boards/oak 900mm
    """
  stdout = """
          0 ms  north sends cancel to queue, boards
         12 ms  north: cancel committed
                  queue: yes, saw gives shelf
                  boards: yes, oak becomes 1000mm
        100 ms  south sends next to queue
        112 ms  south: next committed
                  queue: yes, saw gives shelves, planer gives door
        200 ms  north sends late to queue, boards
        212 ms  north: late aborted
                  queue: no, saw is table,shelf (can't take shelves), planer is - (can't take), sander is a,,b (can't append door)
                  boards: yes, oak becomes 1900mm

    Requests
      cancel  committed  queue: saw gives shelf; boards: oak becomes 1000mm
      next    committed  queue: saw gives shelves, planer gives door
      late    aborted    queue: no, saw is table,shelf (can't take shelves), planer is - (can't take), sander is a,,b (can't append door)

    Cells
      boards/oak    1000mm
      queue/sander  a,,b
      queue/saw     table,shelf

    """
  expect_output(input, stdout)
}

test "a change is made once or not at all, despite crashes and repeats" with scenarios {
  input = """
    {yard}
    duplicate 100
    set boards/oak 2400mm
    set queue/saw door
    request table from north at 0
      subtract boards/oak 600mm
      append queue/saw table
    crash north at 1
    crash boards at 50
    restart boards at 60
    request shelf from south at 1000
      subtract boards/oak 600mm
      take queue/saw
    delay south to queue by 400 from 1000 until 1001
    crash south at 1001
    """
  stdout = """
          0 ms  north sends table to boards, queue
          1 ms  north crashes
         50 ms  boards crashes
         60 ms  boards restarts
        142 ms  recovery: table committed
                  boards: yes, oak becomes 1800mm
                  queue: yes, saw gains table at place 2
       1000 ms  south sends shelf to boards, queue
       1001 ms  south crashes
       1144 ms  recovery: shelf aborted
                  boards: yes, oak becomes 1200mm
                  queue: no, forced

    Requests
      table  committed  boards: oak becomes 1800mm; queue: saw gains table at place 2
      shelf  aborted    queue: no, forced

    Cells
      boards/oak  1800mm
      queue/saw   door,table

    """
  expect_output(input, stdout)
}

test "a retry works its changes out afresh" with scenarios {
  input = """
    {yard}
    set boards/oak 2400mm
    request table from north at 0
      subtract boards/oak 1000mm
      append queue/saw table
    request shelf from south at 1
      subtract boards/oak 1000mm
      append queue/saw shelf
    request bench from east at 2
      subtract boards/oak 1000mm
      append queue/saw bench
    """
  stdout = """
          0 ms  north sends table to boards, queue
          1 ms  south sends shelf to boards, queue
          2 ms  east sends bench to boards, queue
         12 ms  north: table committed
                  boards: yes, oak becomes 1400mm
                  queue: yes, saw gains table at place 1
         13 ms  south: shelf aborted
                  boards: no, oak is locked
                  queue: no, saw is locked
         14 ms  east: bench aborted
                  boards: no, oak is locked
                  queue: no, saw is locked
         41 ms  east: bench (attempt 2) committed
                  boards: yes, oak becomes 400mm
                  queue: yes, saw gains bench at place 2
         83 ms  south: shelf (attempt 2) aborted
                  boards: no, oak is 400mm (can't subtract 1000mm)
                  queue: yes, saw gains shelf at place 3

    Requests
      table  committed  boards: oak becomes 1400mm; queue: saw gains table at place 1
      shelf  aborted    boards: no, oak is 400mm (can't subtract 1000mm)
      bench  committed  boards: oak becomes 400mm; queue: saw gains bench at place 2

    Cells
      boards/oak  400mm
      queue/saw   table,bench

    """
  expect_output(input, stdout)
}

test "a stopped run gives the changes of each yes" with scenarios {
  input = """
    {yard}
    set boards/oak 2400mm
    set boards/ash 900mm
    crash offcuts at 0
    request table from north at 0
      subtract boards/oak 600mm
      add offcuts/count 1
    request shelf from south at 0
      subtract boards/ash 300mm
      take queue/saw
      add offcuts/count 1
    request stool from east at 90
      subtract boards/ash 900mm
    stop at 100
    """
  stdout = """
          0 ms  offcuts crashes
          0 ms  north sends table to boards, offcuts
          0 ms  south sends shelf to boards, queue, offcuts
         90 ms  east sends stool to boards

    Stopped at 100 ms.

    Requests
      table  undecided  boards: yes, oak becomes 1800mm; offcuts: no vote yet
      shelf  aborted    queue: no, saw is - (can't take); offcuts: no vote yet
      stool  committed  boards: ash becomes 0mm

    Servers still waiting for an outcome
      boards  table
      boards  stool
      queue   shelf

    Cells
      boards/ash  900mm
      boards/oak  2400mm

    """
  expect_output(input, stdout, exit_code: 1)
}
