// Runs of the command with corrections that are made, and ones that are refused.
import server/scenarios
import ../main { expect_output, yard }

test "requests after a correction see the corrected value" with scenarios {
  input = """
    {yard}
    set boards/oak 2400mm
    request table from north at 0
      subtract boards/oak 600mm
    set boards/oak 1500mm at 100
    request bench from south at 200
      subtract boards/oak 1600mm
    request shelf from south at 300
      subtract boards/oak 500mm
    """
  stdout = """
          0 ms  north sends table to boards
         12 ms  north: table committed
                  boards: yes, oak becomes 1800mm
        100 ms  boards sets oak to 1500mm (was 1800mm)
        200 ms  south sends bench to boards
        212 ms  south: bench aborted
                  boards: no, oak is 1500mm (can't subtract 1600mm)
        300 ms  south sends shelf to boards
        312 ms  south: shelf committed
                  boards: yes, oak becomes 1000mm

    Requests
      table  committed  boards: oak becomes 1800mm
      bench  aborted    boards: no, oak is 1500mm (can't subtract 1600mm)
      shelf  committed  boards: oak becomes 1000mm

    Cells
      boards/oak  1000mm

    """
  expect_output(input, stdout)
}

test "a correction needs no counter, and may create or remove a cell" with scenarios {
  input = """
    {yard}
    set boards/oak free
    set boards/ash free
    crash north at 0
    crash south at 0
    set boards/elm 900mm at 50
    set boards/elm 800mm at 50
    set boards/oak - at 20  # split
    set boards/ash free at 60
    set queue/saw - at 70
    """
  stdout = """
          0 ms  north crashes
          0 ms  south crashes
         20 ms  boards sets oak to - (was free)
         50 ms  boards sets elm to 900mm (was -)
         50 ms  boards sets elm to 800mm (was 900mm)
         60 ms  boards sets ash to free (was free)
         70 ms  queue sets saw to - (was -)

    Cells
      boards/ash  free
      boards/elm  800mm

    """
  expect_output(input, stdout)
}

test "a correction is in time for a request that's on its way" with scenarios {
  input = """
    {yard}
    set boards/oak 500mm
    request table from north at 0
      subtract boards/oak 600mm
      append queue/saw table
    set boards/oak 2400mm at 5
    set boards/elm 900mm at 10
    """
  stdout = """
          0 ms  north sends table to boards, queue
          5 ms  boards sets oak to 2400mm (was 500mm)
         10 ms  boards sets elm to 900mm (was -)
         12 ms  north: table committed
                  boards: yes, oak becomes 1800mm
                  queue: yes, saw gains table at place 1

    Requests
      table  committed  boards: oak becomes 1800mm; queue: saw gains table at place 1

    Cells
      boards/elm  900mm
      boards/oak  1800mm
      queue/saw   table

    """
  expect_output(input, stdout)
}

test "a queue may get an entry that begins with a hash by a correction" with scenarios {
  input = """
    {yard}
    set queue/saw table,shelf
    set queue/saw shelf,#5,table at 10
    request next from north at 100
      take queue/saw #5
    request order from south at 200
      append queue/saw no#6
    """
  stdout = """
         10 ms  queue sets saw to shelf,#5,table (was table,shelf)
        100 ms  north sends next to queue
        112 ms  north: next committed
                  queue: yes, saw gives shelf
        200 ms  south sends order to queue
        212 ms  south: order committed
                  queue: yes, saw gains no#6 at place 3

    Requests
      next   committed  queue: saw gives shelf
      order  committed  queue: saw gains no#6 at place 3

    Cells
      queue/saw  #5,table,no#6

    """
  expect_output(input, stdout)
}

test "a correction after the stop never happens" with scenarios {
  input = """
    {yard}
    set boards/oak 2000mm at 100
    set boards/oak 1000mm at 101
    stop at 100
    """
  stdout = """
        100 ms  boards sets oak to 2000mm (was -)

    Stopped at 100 ms.

    Cells
      boards/oak  2000mm

    """
  expect_output(input, stdout)
}

test "a correction survives a crash, and a server that's down makes none" with scenarios {
  input = """
    {yard}
    set boards/oak 2400mm
    set boards/oak 2000mm at 100
    crash boards at 100
    set boards/oak 1000mm at 100
    set boards/oak 500mm at 200
    restart boards at 200
    set boards/elm 900mm at 200
    request look from north at 300
      read boards/oak
      read boards/elm
    """
  stdout = """
        100 ms  boards sets oak to 2000mm (was 2400mm)
        100 ms  boards crashes
        100 ms  boards is down, and can't set oak
        200 ms  boards is down, and can't set oak
        200 ms  boards restarts
        200 ms  boards sets elm to 900mm (was -)
        300 ms  north sends look to boards
        312 ms  north: look committed
                  boards: yes, oak is 2000mm, elm is 900mm

    Requests
      look  committed

    Corrections not made
      boards/oak to 1000mm at 100 ms: the server was down
      boards/oak to 500mm at 200 ms: the server was down

    Cells
      boards/elm  900mm
      boards/oak  2000mm

    """
  expect_output(input, stdout)
}

test "a correction is refused from a yes until its server learns the outcome" with scenarios {
  input = """
    {yard}
    set boards/oak 2400mm
    request table from north at 0
      subtract boards/oak 600mm
    set boards/oak 100mm at 6
    set boards/oak - at 10
    set boards/oak 200mm at 17
    set boards/oak 1500mm at 18
    """
  stdout = """
          0 ms  north sends table to boards
          6 ms  boards has oak locked, and can't set it
         10 ms  boards has oak locked, and can't set it
         12 ms  north: table committed
                  boards: yes, oak becomes 1800mm
         17 ms  boards has oak locked, and can't set it
         18 ms  boards sets oak to 1500mm (was 1800mm)

    Requests
      table  committed  boards: oak becomes 1800mm

    Cells
      boards/oak  1500mm

    """
  expect_output(input, stdout)
}

test "a correction to the same value is made under a read, but not under a write" with scenarios {
  input = """
    server boards
    counter north
    set boards/ash free
    set boards/oak free
    request table from north at 0
      read boards/ash
      write boards/oak table
    set boards/ash sold at 8
    set boards/ash free at 9
    set boards/oak free at 10
    """
  stdout = """
          0 ms  north sends table to boards
          8 ms  boards has ash locked, and can't set it
          9 ms  boards sets ash to free (was free)
         10 ms  boards has oak locked, and can't set it
         12 ms  north: table committed
                  boards: yes, ash is free

    Requests
      table  committed

    Corrections not made
      boards/oak to free at 10 ms: the cell was locked

    Cells
      boards/ash  free
      boards/oak  table

    """
  expect_output(input, stdout)
}

test "the summary lists a correction that met a lock" with scenarios {
  input = """
    server boards queue
    counter north
    set boards/oak 2400mm
    request table from north at 0
      subtract boards/oak 600mm
      append queue/saw table
    set boards/oak - at 1000
    crash queue at 1
    restart queue at 5000
    """
  stdout = """
          0 ms  north sends table to boards, queue
          1 ms  queue crashes
       1000 ms  boards has oak locked, and can't set it
       5000 ms  queue restarts
       5022 ms  north: table committed
                  boards: yes, oak becomes 1800mm
                  queue: yes, saw gains table at place 1
       5032 ms  recovery: table committed
                  boards: yes, oak becomes 1800mm
                  queue: yes, saw gains table at place 1

    Requests
      table  committed  boards: oak becomes 1800mm; queue: saw gains table at place 1

    Corrections not made
      boards/oak to - at 1000 ms: the cell was locked

    Cells
      boards/oak  1800mm
      queue/saw   table

    """
  expect_output(input, stdout)
}

test "the summary lists the refused corrections that no later one made good" with scenarios {
  input = """
    server boards offcuts
    counter north
    set boards/oak 2400mm
    set boards/oak 1500mm at 50
    crash offcuts at 0
    set offcuts/oak 300mm at 1
    set boards/oak 2000mm at 2
    crash boards at 3
    set boards/elm 900mm at 4
    restart boards at 5
    set boards/elm 800mm at 6
    request table from north at 10
      subtract boards/oak 600mm
      add offcuts/count 1
    set boards/oak 1400mm at 200
    stop at 100
    """
  stdout = """
          0 ms  offcuts crashes
          1 ms  offcuts is down, and can't set oak
          2 ms  boards sets oak to 2000mm (was 2400mm)
          3 ms  boards crashes
          4 ms  boards is down, and can't set elm
          5 ms  boards restarts
          6 ms  boards sets elm to 800mm (was -)
         10 ms  north sends table to boards, offcuts
         50 ms  boards has oak locked, and can't set it

    Stopped at 100 ms.

    Requests
      table  undecided  boards: yes, oak becomes 1400mm; offcuts: no vote yet

    Servers still waiting for an outcome
      boards  table

    Corrections not made
      offcuts/oak to 300mm at 1 ms: the server was down
      boards/oak to 1500mm at 50 ms: the cell was locked

    Cells
      boards/elm  800mm
      boards/oak  2000mm

    """
  expect_output(input, stdout, exit_code: 1)
}
