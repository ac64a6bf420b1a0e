// Runs of the command in which a request meets another's locks, or a no frees them early.
import server/scenarios
import ../main { expect_output, yard }

const stocked_yard = "{yard}\nset boards/oak free\nset boards/elm sold"

test "a lock on one board doesn't hide that another is sold" with scenarios {
  input = """
    {stocked_yard}
    request table from north at 0
      write boards/oak table
    request shelf from south at 1
      compare boards/elm free
      compare boards/oak free
      write boards/elm shelf
      write boards/oak shelf
    crash south at 2
    """
  stdout = """
          0 ms  north sends table to boards
          1 ms  south sends shelf to boards
          2 ms  south crashes
         12 ms  north: table committed
                  boards: yes
        143 ms  recovery: shelf aborted
                  boards: no, elm is sold (expected free)

    Requests
      table  committed
      shelf  aborted    boards: no, elm is sold (expected free)

    Cells
      boards/elm  sold
      boards/oak  table

    """
  expect_output(input, stdout)
}

test "a board that's about to be written isn't compared" with scenarios {
  input = """
    {stocked_yard}
    attempts 1
    request table from north at 0
      write boards/oak table
    request shelf from south at 1
      compare boards/oak table
    request bench from south at 2
      compare boards/elm free
      compare boards/oak table
      compare boards/ash free
    """
  stdout = """
          0 ms  north sends table to boards
          1 ms  south sends shelf to boards
          2 ms  south sends bench to boards
         12 ms  north: table committed
                  boards: yes
         13 ms  south: shelf aborted
                  boards: no, oak is locked
         14 ms  south: bench aborted
                  boards: no, elm is sold (expected free), ash is - (expected free)

    Requests
      table  committed
      shelf  aborted    boards: no, oak is locked
      bench  aborted    boards: no, elm is sold (expected free), ash is - (expected free)

    Cells
      boards/elm  sold
      boards/oak  table

    """
  expect_output(input, stdout)
}

test "a board that's only being read is compared" with scenarios {
  input = """
    {stocked_yard}
    request count from north at 0
      read boards/elm
    request shelf from south at 1
      compare boards/elm free
      write boards/elm shelf
    """
  stdout = """
          0 ms  north sends count to boards
          1 ms  south sends shelf to boards
         12 ms  north: count committed
                  boards: yes, elm is sold
         13 ms  south: shelf aborted
                  boards: no, elm is sold (expected free)

    Requests
      count  committed
      shelf  aborted    boards: no, elm is sold (expected free)

    Cells
      boards/elm  sold
      boards/oak  free

    """
  expect_output(input, stdout)
}

test "a change locks as a write does, and its failure comes before a lock" with scenarios {
  input = """
    {yard}
    attempts 1
    set boards/oak 500mm
    set boards/ash 500mm
    request stock from north at 0
      add boards/oak 500mm
      read boards/ash
    request table from south at 1
      subtract boards/oak 600mm
    request shelf from east at 2
      compare boards/oak at least 600mm
      subtract boards/ash 600mm
    request stool from south at 3
      subtract boards/ash 100mm
    """
  stdout = """
          0 ms  north sends stock to boards
          1 ms  south sends table to boards
          2 ms  east sends shelf to boards
          3 ms  south sends stool to boards
         12 ms  north: stock committed
                  boards: yes, ash is 500mm, oak becomes 1000mm
         13 ms  south: table aborted
                  boards: no, oak is locked
         14 ms  east: shelf aborted
                  boards: no, ash is 500mm (can't subtract 600mm)
         15 ms  south: stool aborted
                  boards: no, ash is locked

    Requests
      stock  committed  boards: oak becomes 1000mm
      table  aborted    boards: no, oak is locked
      shelf  aborted    boards: no, ash is 500mm (can't subtract 600mm)
      stool  aborted    boards: no, ash is locked

    Cells
      boards/ash  500mm
      boards/oak  1000mm

    """
  expect_output(input, stdout)
}

test "the locks stay while every vote so far is a yes" with scenarios {
  input = """
    {stocked_yard}
    set queue/saw running
    attempts 1
    crash offcuts at 0
    request table from north at 0
      compare boards/oak free
      write boards/oak table
      compare queue/saw running
      write offcuts/oak 600mm
    request shelf from south at 300
      compare boards/oak free
      write boards/oak shelf
    stop at 500
    """
  stdout = """
          0 ms  offcuts crashes
          0 ms  north sends table to boards, queue, offcuts
        300 ms  south sends shelf to boards
        312 ms  south: shelf aborted
                  boards: no, oak is locked

    Stopped at 500 ms.

    Requests
      table  undecided  boards: yes; queue: yes; offcuts: no vote yet
      shelf  aborted    boards: no, oak is locked

    Servers still waiting for an outcome
      boards  table
      queue   table

    Cells
      boards/elm  sold
      boards/oak  free
      queue/saw   running

    """
  expect_output(input, stdout, exit_code: 1)
}

test "a counter frees a refused order's board while a server is down" with scenarios {
  input = """
    {stocked_yard}
    crash offcuts at 0
    request table from north at 0
      compare boards/oak free
      write boards/oak table
      compare queue/saw running
      write offcuts/oak 600mm
    request shelf from south at 100
      compare boards/oak free
      write boards/oak shelf
    restart offcuts at 1000
    """
  stdout = """
          0 ms  offcuts crashes
          0 ms  north sends table to boards, queue, offcuts
        100 ms  south sends shelf to boards
        112 ms  south: shelf committed
                  boards: yes
       1000 ms  offcuts restarts
       1014 ms  recovery: table aborted
                  boards: yes
                  queue: no, saw is - (expected running)
                  offcuts: no, forced
       1030 ms  north: table aborted
                  boards: yes
                  queue: no, saw is - (expected running)
                  offcuts: no, forced

    Requests
      table  aborted    queue: no, saw is - (expected running); offcuts: no, forced
      shelf  committed

    Cells
      boards/elm  sold
      boards/oak  shelf

    """
  expect_output(input, stdout)
}

test "a yes that arrives after the no is freed too" with scenarios {
  input = """
    {stocked_yard}
    crash offcuts at 0
    request table from north at 0
      compare boards/oak free
      write boards/oak table
      compare queue/saw running
      write offcuts/oak 600mm
    delay north to boards by 10 from 0 until 1
    request shelf from south at 50
      compare boards/oak free
      write boards/oak shelf
    stop at 100
    """
  stdout = """
          0 ms  offcuts crashes
          0 ms  north sends table to boards, queue, offcuts
         50 ms  south sends shelf to boards
         62 ms  south: shelf committed
                  boards: yes

    Stopped at 100 ms.

    Requests
      table  aborted    queue: no, saw is - (expected running); offcuts: no vote yet
      shelf  committed

    Servers still waiting for an outcome
      queue  table

    Cells
      boards/elm  sold
      boards/oak  shelf

    """
  expect_output(input, stdout, exit_code: 1)
}

test "recovery frees a refused order's board, and still reports it after a restart" with scenarios {
  input = """
    {stocked_yard}
    crash offcuts at 0
    request table from north at 0
      compare boards/oak free
      write boards/oak table
      compare queue/saw running
      write offcuts/oak 600mm
    crash north at 1
    request shelf from south at 200
      compare boards/oak free
      write boards/oak shelf
    crash recovery at 300
    restart recovery at 310
    restart offcuts at 1000
    """
  stdout = """
          0 ms  offcuts crashes
          0 ms  north sends table to boards, queue, offcuts
          1 ms  north crashes
        200 ms  south sends shelf to boards
        212 ms  south: shelf committed
                  boards: yes
        300 ms  recovery crashes
        310 ms  recovery restarts
       1000 ms  offcuts restarts
       1014 ms  recovery: table aborted
                  boards: yes
                  queue: no, saw is - (expected running)
                  offcuts: no, forced

    Requests
      table  aborted    queue: no, saw is - (expected running); offcuts: no, forced
      shelf  committed

    Cells
      boards/elm  sold
      boards/oak  shelf

    """
  expect_output(input, stdout)
}

test "a server that misses the abort asks recovery until it hears" with scenarios {
  input = """
    {stocked_yard}
    crash offcuts at 0
    request table from north at 0
      compare boards/oak free
      write boards/oak table
      compare queue/saw running
      write offcuts/oak 600mm
    drop north to boards from 10 until 500
    drop recovery to boards from 140 until 240
    request shelf from south at 300
      compare boards/oak free
      write boards/oak shelf
    stop at 500
    """
  stdout = """
          0 ms  offcuts crashes
          0 ms  north sends table to boards, queue, offcuts
        300 ms  south sends shelf to boards
        312 ms  south: shelf committed
                  boards: yes

    Stopped at 500 ms.

    Requests
      table  aborted    queue: no, saw is - (expected running); offcuts: no vote yet
      shelf  committed

    Servers still waiting for an outcome
      queue  table

    Cells
      boards/elm  sold
      boards/oak  shelf

    """
  expect_output(input, stdout, exit_code: 1)
}
