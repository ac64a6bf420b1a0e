// Runs of the command that show which scenarios it refuses, and which line it blames.
import server/scenarios
import ../main { expect_bad_input, expect_output, yard }

test "a missing file is bad input" with scenarios {
  expect_bad_input("", "\"x\": no such file or folder", command: "run x")
}

test "a file that isn't UTF-8 is refused with its line number" with scenarios {
  expect_bad_input("", "line 2: this isn't UTF-8", command: "run latin.txt")
}

test "a line that isn't UTF-8 is blamed ahead of an earlier mistake" with scenarios {
  expect_bad_input(concat(["saw boards\n", [u8(0xe9)]]), "line 2: this isn't UTF-8")
}

test "a scenario may begin with a byte order mark, or two" with scenarios {
  marks = "\u{feff}".repeat(each(1, 2))
  expect_output("{marks}server boards\nset boards/oak free", "\nCells\n  boards/oak  free\n")
}

test "one stray CR is let through before a CR LF, or at the end of the file" with scenarios {
  input = "server boards\r\ncounter north\r\r\nrequest table from north at 0\r\n"
    + "  compare boards/oak free\r\n  write boards/oak table\r\n \t\r\nset boards/oak free\r"
  stdout = """
          0 ms  north sends table to boards
         12 ms  north: table committed
                  boards: yes

    Requests
      table  committed

    Cells
      boards/oak  table

    """
  expect_output(input, stdout)
}

test "two stray CRs at the end of a line are refused" with scenarios {
  expect_bad_input("server boards\r\r{each("\r\n", "")}", "line 1: a control character")
}

test "a comparison after a comment and a lone CR isn't skipped" with scenarios {
  order = "server a\ncounter c\nset a/x sold\nrequest r from c at 0\n"
  input = "{order}write a/x mine # note\rcompare a/x free\n"
  expect_bad_input(input, "line 5: a control character")
}

test "a form feed or a vertical tab is refused, in a comment or between words" with scenarios {
  order = "server b\ncounter n\nset b/oak sold\nrequest r from n at 0\n"
  lines = each(
    "# check\u{c}compare b/oak free\nwrite b/oak r\n",
    "write b/oak r # check\u{b}compare b/oak free\n",
    "take b/saw\u{c}b\n",
  )

  expect_bad_input(order + lines, "line 5: a control character")
}

test "a read can't stand outside a request" with scenarios {
  expect_bad_input("server a\nread a/b", "line 2: this line has to follow a request")
}

test "a typo in a request's first line is blamed on that line" with scenarios {
  input = "server b\ncounter n\nrequest r from n at 0\ncomapre b/oak free\nwrite b/oak r\n"
  expect_bad_input(input, "line 4: no line begins with 'comapre'")
}

test "a wrong word before a cell is blamed, and not the request above it" with scenarios {
  input = "server queue\ncounter north\nrequest next from north at 0\n  drop queue/saw\n"
  expect_bad_input(input, "line 4: expected 'drop NODE to NODE from MS until MS'")
}

test "an empty request is blamed ahead of a bad setting after it" with scenarios {
  input = "server queue\ncounter north\nrequest next from north at 0\nloss 101\n"
  expect_bad_input(input, "line 3: the request has nothing to compare, read or write")
}

test "a request can't both write and change a cell" with scenarios {
  input =
    "{yard}\nrequest table from north at 0\nwrite boards/oak 2400mm\nsubtract boards/oak 600mm"
  expect_bad_input(input, "line 5: the request already has such a line for 'boards/oak'")
}

test "an append can't have an entry that begins with a hash" with scenarios {
  input = "{yard}\nrequest table from north at 0\nappend queue/saw a,#5"
  expect_bad_input(input, "line 4: an entry can't begin with '#'")
}

test "a malformed correction is refused with its line number" with scenarios {
  input = "{yard}\nset boards/oak 2000mm at 100\nset boards/oak 1500mm at soon"
  expect_bad_input(input, "line 4: expected milliseconds from 0 to 4294967295, and not 'soon'")
}

const set_for_write = "a request has 'write', not 'set' (opening stock needs a blank line first)"

test "a request's first line can't be a set" with scenarios {
  input = """
    server boards
    counter north
    request table from north at 0
    set boards/oak table
    write boards/elm table

    """
  expect_bad_input(input, "line 4: {set_for_write}")
}

test "a request's last line can't be a set" with scenarios {
  input = """
    server boards offcuts
    counter north
    set boards/oak sold
    request table from north at 0
      compare boards/oak free
      write boards/oak table
      # Record the offcut.
      set offcuts/oak 600mm

    """
  expect_bad_input(input, "line 8: {set_for_write}")
}

test "a set after a blank line is opening stock" with scenarios {
  input = """
    {yard}
    request table from north at 0
      compare boards/oak free
      write boards/oak table

    # Opening stock.
    set boards/oak free
    """
  stdout = """
          0 ms  north sends table to boards
         12 ms  north: table committed
                  boards: yes

    Requests
      table  committed

    Cells
      boards/oak  table

    """
  expect_output(input, stdout)
}
