// What the command prints for plain rolls and for walls.
import server/scenarios { read_file_bytes, run_command, write_file }
import ./command { Expected, Loss, small_job, small_report, with_tool }

test "a plain roll takes a drop of any size" with scenarios {
  with_tool(() => {
    expect run_command("sprig.pbm --width 701 --length 4 --drop 72057594037927934")
      == Expected { roll: (701, 4), passes: 20, dots: 1124 }.output()
    expect run_command("{small_job} --drop {1 << 56}") == small_report.output()
  })
}

// A P4 file of a roll that's at most 8 dots wide.
fn picture_of(rows: [Str]) -> List<u8> {
  bytes = rows.map(row => u8(row.pad_end(8, '0').parse_digits(2) else panic("not a row of dots")))
  concat(["P4\n{rows[0].size} {rows.size}\n", bytes])
}

test "a wall is printed as strips with gaps between them" with scenarios {
  with_tool(() => {
    expect run_command("wedge.pbm --width 4 --wall 10x2 --gap 1 --out roll.pbm")
      == Expected { roll: (4, 8), wall: (10, 2), strips: 3, passes: 21, dots: 11 }.output()
    expect read_file_bytes("roll.pbm")
      == picture_of(["1101", "1001", "0000", "1011", "0010", "0000", "0100", "0100"])
  })
}

test "strips overlap, and a drop carries on across their seams" with scenarios {
  with_tool(() => {
    wall = "--width 8 --wall 20x2 --overlap 2 --gap 0 --drop 1"
    expect run_command("sprig.pbm {wall} --dead 3,17 --out roll.pbm")
      == Expected { roll: (8, 6), wall: (20, 2), strips: 3, passes: 21, dots: 20 }.output()
    expect read_file_bytes("roll.pbm")
      == picture_of(["11101100", "00100111", "00000010", "11011000", "10011101", "00000100"])
  })
}

test "a wall of 4 m by 2.4 m takes eight standard strips" with scenarios {
  with_tool(() => {
    rows = "0001000 0011100 0111110 1111111 0111110 0011100 0001000 0000000 1000001 0000000"
    write_file("p.pbm", "P1 7 10 {rows}")
    report = Expected {
      roll: (6260, 227_850),
      wall: (47_244, 28_350),
      strips: 8,
      passes: 3637,
      dots: 525_640_185,
    }

    expect run_command("p.pbm --wall 47244x28350 --overlap 118 --drop 5 --dead 3,17,40,41,42")
      == report.output()
  })
}

test "a wall's first flaw is given by its place on the roll" with scenarios {
  with_tool(() => {
    write_file("p.pbm", "P1\n7 2\n0000011\n0000110\n")
    report = Expected {
      roll: (4, 216),
      wall: (11, 70),
      strips: 3,
      passes: 24,
      dots: 140,
      loss: Loss { dots: 2, row: 73, x: 1 },
    }

    expect run_command("p.pbm --width 4 --wall 11x70 --gap 3 --clogged 64") == report.output()
  })
}

test "a wall is refused for a row with no healthy nozzle, even in a gap" with scenarios {
  with_tool(() => {
    refused = run_command("steps.pbm --width 4 --wall 8x30 --gap 20 --dead 7,70,133,196")
    expect refused.exit_code == 4 and refused.stdout == "" and refused.stderr.contains("row 40")
  })
}
