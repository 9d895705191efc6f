import server/scenarios { run_command }
import ./commands { printed, refused, with_files }
import ./samples { coast_and_hills, three_regions, two_districts, valley }

// chance

test "chance pools the districts, and so includes pairs across the line" with scenarios {
  with_files([("census.csv", two_districts)], () => {
    expect run_command("chance census.csv") == printed("""
      2 districts combined: 5 people, 10 possible groups of 2

      Can all talk                   Chance  Groups  Exactly
      directly                     60.0000%       6  3/5
      only through an interpreter   0.0000%       0  0/1
      either way                   60.0000%       6  3/5
      """)
  })
}

test "chance counts the groups that one member can bridge" with scenarios {
  with_files([("census.csv", two_districts)], () => {
    expect run_command("chance census.csv --group 3") == printed("""
      2 districts combined: 5 people, 10 possible groups of 3

      Can all talk                   Chance  Groups  Exactly
      directly                     20.0000%       2  1/5
      only through an interpreter  40.0000%       4  2/5
      either way                   60.0000%       6  3/5
      """)
  })
}

test "one member can bridge the largest group" with scenarios {
  input = """
    district,languages,people
    A,French,50
    A,German,50
    B,French+German,1
    """
  with_files([], () => {
    expect run_command("chance - -g 100", input: input) == printed("""
      2 districts combined: 101 people, 101 possible groups of 100

      Can all talk                   Chance  Groups  Exactly
      directly                      0.0000%       0  0/1
      only through an interpreter  99.0099%     100  100/101
      either way                   99.0099%     100  100/101
      """)
  })
}

test "chance is refused if the selected district has too few people" with scenarios {
  input = "district,languages,people\nA,French,3\nB,French,5\n"
  with_files([], () => {
    expect run_command("chance - -g 4 -d A", input: input)
      == refused(1, "can't choose 4 from 3 people")
  })
}

test "--direct leaves out the interpreter" with scenarios {
  with_files([("census.csv", two_districts)], () => {
    expect run_command("chance census.csv -g 3 --direct") == printed("""
      2 districts combined: 5 people, 10 possible groups of 3

      Can all talk    Chance  Groups  Exactly
      directly      20.0000%       2  1/5
      """)
    expect run_command("compare census.csv -g 3 --direct") == printed("""
      Chance that 3 residents can all talk directly

      District              People   Directly
      North                      3  100.0000%
      South                      2        n/a
      2 districts combined       5   20.0000%
      """)
  })
}

// compare

test "compare pools the people, and doesn't average the districts" with scenarios {
  with_files([("census.csv", two_districts)], () => {
    expect run_command("compare census.csv -d South -d North") == printed("""
      Chance that 2 residents can all talk directly or through an interpreter

      District              People   Directly  Either way
      North                      3  100.0000%   100.0000%
      South                      2  100.0000%   100.0000%
      2 districts combined       5   60.0000%    60.0000%
      """)
  })
}

test "compare ranks by either way, then directly, and puts the too small last" with scenarios {
  input = """
    district,languages,people
    Tiny,French,2
    Split,French,3
    Split,German,1
    Bridged,French,1
    Bridged,French+German,1
    Bridged,German,1
    Plain,German,3
    Empty,German,0
    """
  with_files([], () => {
    expect run_command("compare - -g 3", input: input) == printed("""
      Chance that 3 residents can all talk directly or through an interpreter

      District              People   Directly  Either way
      Plain                      3  100.0000%   100.0000%
      Bridged                    3    0.0000%   100.0000%
      Split                      4   25.0000%    25.0000%
      Tiny                       2        n/a         n/a
      Empty                      0        n/a         n/a
      5 districts combined      12   25.0000%    38.6364%
      """)
  })
}

test "compare ranks by the exact chance, where the percentages are the same" with scenarios {
  input = """
    district,languages,people
    Lower,French,100000000
    Lower,German,1
    Higher,French,100000001
    Higher,German,1
    """
  with_files([], () => {
    expect run_command("compare - --direct", input: input) == printed("""
      Chance that 2 residents can all talk directly

      District                   People   Directly
      Higher                100,000,002  >99.9999%
      Lower                 100,000,001  >99.9999%
      2 districts combined  200,000,003  >99.9999%
      """)
  })
}

test "compare rounds no chance to 0% or 100%, however close it is" with scenarios {
  input = """
    district,languages,people
    Mute,,1000000000
    Mute,French,2
    Lower,French,100000000
    Lower,German,1
    Higher,French,100000001
    Higher,German,1
    """
  with_files([], () => {
    expect run_command("compare - --direct", input: input) == printed("""
      Chance that 2 residents can all talk directly

      District                     People   Directly
      Higher                  100,000,002  >99.9999%
      Lower                   100,000,001  >99.9999%
      Mute                  1,000,000,002   <0.0001%
      3 districts combined  1,200,000,005    2.7778%
      """)
  })
}

test "compare keeps the file's order between districts that tie" with scenarios {
  // The three that tie are in neither order by name, nor by size, nor in that of their last rows.
  input = """
    district,languages,people
    Nook,French,1
    Mill,French,2
    West,German,5
    Dell,German,0
    East,French,3
    Mill,French,2
    """
  options = each("", "-d Dell -d East -d West -d Nook -d Mill")
  with_files([], () => {
    expect run_command("compare - {options}", input: input) == printed("""
      Chance that 2 residents can all talk directly or through an interpreter

      District              People   Directly  Either way
      Mill                       4  100.0000%   100.0000%
      West                       5  100.0000%   100.0000%
      East                       3  100.0000%   100.0000%
      Nook                       1        n/a         n/a
      Dell                       0        n/a         n/a
      5 districts combined      13   48.7179%    48.7179%
      """)
  })
}

// between

test "between shows where the language barriers run" with scenarios {
  with_files([("valley.csv", valley)], () => {
    expect run_command("between valley.csv") == printed("""
      Chance that 2 residents can all talk directly or through an interpreter

      Chosen from                  Groups  Directly  Either way
      Lakeside and Hillside    60,000,000  31.7950%    31.7950%
      Hillside and Southgate   24,000,000  24.2542%    24.2542%
      Lakeside and Southgate   40,000,000  15.3688%    15.3688%
      More than one district  124,000,000  25.0367%    25.0367%
      Just one district        75,990,000  86.6832%    86.6832%
      3 districts combined    199,990,000  48.4604%    48.4604%
      """)
  })
}

test "between ranks by the exact chance, where the percentages are the same" with scenarios {
  input = """
    district,languages,people
    Hub,French,10000000000
    Lower,French,10000000000
    Lower,German,1
    Higher,French,10000000001
    Higher,German,1
    """
  with_files([], () => {
    expect run_command("between - --direct", input: input) == printed("""
      Chance that 2 residents can all talk directly

      Chosen from                                  Groups   Directly
      Hub and Higher          100,000,000,020,000,000,000  >99.9999%
      Hub and Lower           100,000,000,010,000,000,000  >99.9999%
      Lower and Higher        100,000,000,030,000,000,002  >99.9999%
      More than one district  300,000,000,060,000,000,002  >99.9999%
      Just one district       150,000,000,015,000,000,001  >99.9999%
      3 districts combined    450,000,000,075,000,000,003  >99.9999%
      """)
  })
}

test "between keeps the file's order in a tie, and puts pairs with no groups last" with scenarios {
  input = """
    district,languages,people
    Empty,French,0
    North,French,2
    North,French+German,1
    South,German,2
    Isle,Italian,1
    """
  options = each("", "-d Isle -d South -d North -d Empty")
  with_files([], () => {
    expect run_command("between - -g 3 {options}", input: input) == printed("""
      Chance that 3 residents can all talk directly or through an interpreter

      Chosen from             Groups   Directly  Either way
      North and South              9   11.1111%    55.5556%
      North and Isle               3    0.0000%     0.0000%
      South and Isle               1    0.0000%     0.0000%
      Empty and North              0        n/a         n/a
      Empty and South              0        n/a         n/a
      Empty and Isle               0        n/a         n/a
      More than one district      19    5.2632%    26.3158%
      Just one district            1  100.0000%   100.0000%
      4 districts combined        20   10.0000%    30.0000%
      """)
  })
}

test "between has its last three rows even with too few people for a group" with scenarios {
  with_files([("census.csv", two_districts)], () => {
    expect run_command("between census.csv -g 6 --direct") == printed("""
      Chance that 6 residents can all talk directly

      Chosen from             Groups  Directly
      North and South              0       n/a
      More than one district       0       n/a
      Just one district            0       n/a
      2 districts combined         0       n/a
      """)
  })
}

test "between is refused for one district or one region, however often it's named" with scenarios {
  with_files([("c.csv", coast_and_hills), ("r.csv", three_regions)], () => {
    expect run_command("between c.csv --regions r.csv -d Isle -r Sea")
      == refused(1, "between needs two or more districts, and only one is selected")
    expect run_command("between c.csv --regions r.csv --by-region -r Hills -r hills")
      == refused(1, "between needs two or more regions, and only one is selected")
  })
}

// reach

test "reach lists the best set of each size" with scenarios {
  input = """
    district,languages,people
    Port,English+French,3000
    Port,English+German,3000
    Port,French,2000
    Port,German,2000
    Hills,Romansh,500
    Hills,Italian,1500
    """
  with_files([], () => {
    expect run_command("reach -", input: input) == printed("""
      2 districts combined: 12,000 people

      Languages  Reached     Share  Best set
              1    6,000  50.0000%  English
              2   10,000  83.3333%  French + German
              3   11,500  95.8333%  French + German + Italian
      """)

    // A third language would reach nobody new here.
    expect run_command("reach - -d Port", input: input) == printed("""
      Port: 10,000 people

      Languages  Reached      Share  Best set
              1    6,000   60.0000%  English
              2   10,000  100.0000%  French + German
      """)
  })
}

test "of sets that tie, reach takes the language that adds the most people" with scenarios {
  input = """
    district,languages,people
    A,Zulu,20
    A,Arabic+Zulu,5
    A,Arabic+Dutch,3
    A,Basque+Dutch,3
    A,Arabic+Czech,2
    A,Basque+Czech,2
    """
  with_files([], () => {
    expect run_command("reach -", input: input) == printed("""
      A: 35 people

      Languages  Reached      Share  Best set
              1       25   71.4286%  Zulu
              2       31   88.5714%  Dutch + Zulu
              3       35  100.0000%  Czech + Dutch + Zulu
      """)
  })
}

test "reach says so when there's nobody to reach" with scenarios {
  with_files([], () => {
    expect run_command("reach -", input: "district,languages,people\nMoor,French,0")
      == printed("Moor: 0 people\n\nNo language reaches anyone.")
  })
}
