import server/scenarios { CommandResult, run_command }
import ./commands { printed, refused, warning, with_files }
import ./samples { coast_and_hills, five_regions, two_districts, valley, with_metro }

test "a typo doesn't shrink a region without a warning" with scenarios {
  with_typo = with_metro.replace("Hillside,Metro", "Hilside,Metro")
  a_and_b = "district,languages,people\nA,French,3\nB,German,2\n"
  with_files([("valley.csv", valley), ("typo.csv", with_typo), ("two.csv", a_and_b)], () => {
    expect run_command("compare valley.csv --regions typo.csv --overlap --by-region -r Metro")
      == CommandResult {
        ..printed("""
          Chance that 2 residents can all talk directly or through an interpreter

          Region  People  Directly  Either way
          Metro   10,000  82.8983%    82.8983%
          """),
        stderr: warning(6, "Hilside", "Metro"),
      }

    input = "district,region\nA,North\nB,South\nA,Metro\nBee,Metro\n"
    expect run_command("reach two.csv --regions - --overlap -r metro", input: input)
      == CommandResult {
        ..printed("""
          A: 3 people

          Languages  Reached      Share  Best set
                  1        3  100.0000%  French
          """),
        stderr: warning(5, "Bee", "Metro"),
      }
  })
}

test "each district that a region in use lacks has one warning, in the file's order"
    with scenarios {
  input = """
    district,region
    North,Upper
    South,Lower
    Moor,LOWER
    Fen,Far
    moor,Upper
    MOOR,lower
    "Fen
    End",Lower
    """
  lower = [warning(4, "Moor", "Lower"), warning(8, "Fen\\x0aEnd", "Lower")]
  upper = warning(6, "moor", "Upper")
  (options, expected) = each(
    ("--overlap --by-region", lower[0] + upper + lower[1]),
    ("--overlap -r upper -r Lower -r Upper", lower[0] + upper + lower[1]),
    ("--overlap --by-region -r Upper", upper),
    ("--overlap -r Upper -d South", upper),
    ("--overlap -d South", ""),
    ("--overlap", ""),
  )
  with_files([("census.csv", two_districts)], () => {
    result = run_command("compare census.csv --regions - {options}", input: input)
    expect result.exit_code == 0 and result.stderr == expected
  })
}

test "a run that's refused warns of nothing" with scenarios {
  with_files([("c.csv", coast_and_hills), ("five.csv", five_regions)], () => {
    line = "c.csv --regions five.csv --overlap -r Health"
    expect run_command("chance {line} -g 10") == refused(1, "can't choose 10 from 9 people")
    expect run_command("between {line} --by-region")
      == refused(1, "between needs two or more regions, and only one is selected")
  })
}
