# shared-language

From multilingual census counts, this command works out the exact chance that randomly chosen
residents can all talk together, directly or through one interpreter. It also compares districts or
regions, shows how well people can talk across their lines, and picks the set of up to three
languages that reaches the most people.

## A first run
Build the command from the top of this checkout.

    stet build -o tmp/shared-language

Then ask how likely it is that three people from the sample census can all talk.

    $ tmp/shared-language chance examples/valley.csv --group 3
    3 districts combined: 20,000 people, 1,333,133,340,000 possible groups of 3

    Can all talk                   Chance           Groups  Exactly
    directly                     22.4904%  299,826,762,300  999422541/4443777800
    only through an interpreter  12.7806%  170,382,745,000  34076549/266626668
    either way                   35.2710%  470,209,507,300  4702095073/13331333400

A group talks *directly* if all its members share a language. An *interpreter* is a member who shares
some language with each of the others.

The counting is [proved](#whats-proved) to be exact. Reading the files and printing the answers are
[only tested](#whats-only-tested).

## The census
A census is a CSV file in UTF-8, or `-` for standard input. Each row gives the number of people in a
district who speak **exactly** that combination, so each person is in one row. Leave out any totals.
Columns may be in any order, and others are ignored.

    district,languages,people
    Lakeside,French,5200
    Lakeside,French+German,2100
    Southgate,,100

Join languages with `+` or `;`. An empty cell is for people who speak none, such as infants.

There's no list of allowed languages, so spell each language just one way. In the name of a language,
a district or a column, case, extra spaces and invisible characters don't matter, but accents and
punctuation do. A few [common slips](#slips-that-are-refused) are refused.

## Commands
Each command uses every district, or just those that you name, as in `-d Lakeside -d Hillside`.
`--group` (or `-g`) sets how many people are chosen, from 2 (the default) to 100.

`chance` pools the districts' people, as in the first run.

`compare` ranks the districts, and ends with their people pooled.

    $ tmp/shared-language compare examples/valley.csv --group 4
    Chance that 4 residents can all talk directly or through an interpreter

    District              People  Directly  Either way
    Hillside               6,000  92.2569%    94.9102%
    Southgate              4,000  77.2401%    77.2401%
    Lakeside              10,000  61.8597%    77.0553%
    3 districts combined  20,000  10.5361%    30.2723%

`between` shows where the language barriers run. It needs two or more districts.

    $ tmp/shared-language between examples/valley.csv
    Chance that 2 residents can all talk directly or through an interpreter

    Chosen from                  Groups  Directly  Either way
    Lakeside and Hillside    60,000,000  31.7950%    31.7950%
    Hillside and Southgate   24,000,000  24.2542%    24.2542%
    Lakeside and Southgate   40,000,000  15.3688%    15.3688%
    More than one district  124,000,000  25.0367%    25.0367%
    Just one district        75,990,000  86.6832%    86.6832%
    3 districts combined    199,990,000  48.4604%    48.4604%

Every two districts have a row, ranked as in `compare`. Its groups are drawn from those two alone,
with at least one member from each, and an interpreter may be from either. The last three rows are
for the groups that span two or more districts, those wholly inside one, and all of them. A larger
group can span three districts, and is then under "More than one" but in no pair's row. A row with
no groups has 0 and `n/a`.

`reach` picks the languages. A set reaches everyone who speaks at least one of them.

    $ tmp/shared-language reach examples/valley.csv
    3 districts combined: 20,000 people

    Languages  Reached     Share  Best set
            1    9,600  48.0000%  French
            2   16,680  83.4000%  French + German
            3   19,280  96.4000%  French + German + Italian

### Exit codes
A command exits with 1 for a mistake in the census or the regions file, an unknown district or region,
or too few people for `chance`. So does `between` if it has just one district or region, or regions
that have people in common. A command exits with 2 for a wrong option or a file that can't be read,
and with 3 if its output can't be written.

## Regions
Every command takes `--regions FILE`, a CSV file that says which region each district is in. As in a
census, columns may be in any order, others are ignored, and names match however they're typed.
Either file may be `-`, but not both.

    district,region
    Lakeside,Lowlands
    Southgate,Lowlands
    Hillside,Uplands

- Each district of the census needs a region, even if it isn't selected. A second one is refused
  without `--overlap`, since that's often two different places with one name.
- A row may be repeated, so a census with a `region` column can be its own regions file.
- Rows for districts that the census lacks add nobody, and a region with only such rows is unknown.
- Regions take their order and spelling from their first rows. One may share a district's name.

`-r Lowlands` is just like `-d Lakeside -d Southgate`. It can be repeated and mixed with `-d`, and a
district that's picked twice is used once.

`--by-region` makes `compare` and `between` pool each region's districts, and list regions in their
place. It can be used with `-r` but not with `-d`, which could show part of a region under its name.

    $ tmp/shared-language compare examples/valley.csv --regions examples/regions.csv --by-region -g 3
    Chance that 3 residents can all talk directly or through an interpreter

    Region              People  Directly  Either way
    Uplands              6,000  94.2358%    95.5625%
    Lowlands            14,000  32.6192%    42.1969%
    2 regions combined  20,000  22.4904%    35.2710%

### Regions that overlap
With `--overlap`, the file may put a district in any number of regions, one to a row. That suits an
area that cuts across the official regions, such as a city with its suburbs. The other rules stay.

    district,region
    Lakeside,Lowlands
    Southgate,Lowlands
    Hillside,Uplands
    Lakeside,Metro
    Hillside,Metro

Here `-r Metro` is just like `-d Lakeside -d Hillside`. `--by-region` lists the regions that `-r`
names, or all of them if none is named, each with all its districts. The last row's label counts those
regions, but it has each person once, so it can have fewer people than the rows above add up to.

    $ tmp/shared-language compare examples/valley.csv --regions examples/overlap.csv --overlap --by-region
    Chance that 2 residents can all talk directly or through an interpreter

    Region              People  Directly  Either way
    Uplands              6,000  96.5994%    96.5994%
    Metro               16,000  60.8686%    60.8686%
    Lowlands            14,000  55.7520%    55.7520%
    3 regions combined  20,000  48.4604%    48.4604%

A mistyped district would shrink its region, but a national file has to work with part of a census.
So for each region that `-r` names or `--by-region` lists, each district that the census lacks gets
one line on standard error, in the file's order. The output and the exit code stay the same, and a
run that's refused warns of nothing. If the last row above were `Hilside,Metro`, you'd see:

    shared-language: warning: regions file, line 6: the census has no district called "Hilside", so "Metro" is counted without it

`between --by-region` is refused if two of the regions that it would list have people in common,
since there's no line between them to talk across: a group could be both inside one and drawn from
two. Use `-r` to pick regions that don't overlap, such as `-r Lowlands -r Uplands`.

## Slips that are refused
These would give a believable, wrong answer, so every command refuses the census, and gives the line
and the name. The whole file is checked, even rows of 0 people and districts that `-d` leaves out,
but other columns are ignored.
- **A total.** The name of a district or a language has the word `total`, `totals` or `subtotal`,
  with no letter directly before or after it. `Grand Total` and `Total:` are refused, and `Totalán`
  isn't. Leave the row out.
- **Not a language.** A language's whole name is `None`, `Not stated`, `Unknown`, `Other`, `N/A` or
  `NA`. Use an empty cell for people who speak none. A longer name, such as `Na (Mosuo)`, is
  accepted, and a district may have any of these names.
- **Two languages as one.** A language's name is cut at every `,` and `/`. It's refused if that makes
  two or more pieces, and each is the name of a language somewhere in the file. So `"French, German"`
  is refused if the file has both French and German. Join them with `+`. Otherwise it's one language,
  as `"Arabic, Moroccan"` is in a file with no Moroccan.
- **A name that's cut.** Once its cell is cut at `+` and `;`, a language's name has different numbers
  of `(` and `)`, as both halves of `Chinese (Mandarin; other dialects)` do. Write a comma in place of
  the `;`, and put the cell in quotes. Districts and regions aren't checked.

These are simple rules, and they miss some slips, such as a total called `All` or `Subtotals`, a
language called `Others` or `N / A`, or `French/German` in a file that has German nowhere else.

## Known limits
- `Spanish; Castilian` is two languages, even in quotes.
- `French only`, `French and German`, `NULL`, and names joined by anything but `+` or `;`, are each
  one language, unless a rule above refuses them.
- With `--overlap`, a lost row goes unnoticed, and two places with one name are one district.
- `Aßen` and `Assen` are one name.
- Only the last `--regions` is used.
- `reach` can take minutes if nearly all sets tie.

## Speed
Time depends on the number of combinations and how they overlap, and hardly on the number of people.
Rows of 0 people cost little more than reading them, which takes about 5 s for 800,000 rows. They're
still checked, and give names their order and spelling, and a district with no others is listed.

Counting the groups with an interpreter is the slow part, and `--direct` leaves it out of `chance`,
`compare` and `between`. These times are for `chance` on four cores, with made-up counts.

| Combinations | Group size and time | With `--direct` |
|-|-|-|
| 300, of up to three of 40 languages | 10 in 0.2 s, 100 in 17 s | 100 in under 0.1 s |
| 2,000, of up to three of 120 languages | 3 in 0.2 s, 5 in 8 s | 100 in 0.1 s |
| 15,000, of up to three of 120 languages | 3 in 40 s, 4 in over 5 minutes | 100 in 0.3 s |
| all 127 of 7 languages | 5 in 0.5 s, 6 in 4 s | 100 in under 0.1 s |
| all 1,023 of 10 languages | 3 in 0.4 s, 4 in 84 s | 100 in under 0.1 s |

Even the direct chance is slow if many people each speak a different 20 or more of the same
languages. For 24 people who each lack one of 24 languages, it takes 20 s.

`between` counts once for every two districts, so ten times the districts take about a hundred times
as long. Here each district has some or all of 300 combinations, of up to three of 40 languages.

| Districts | Combinations in each | Groups of 2 | Of 3 | Of 5 | Of 100, with `--direct` |
|-|-|-|-|-|-|
| 36 (630 pairs) | 50 | 0.1 s | 0.2 s | 0.3 s | 0.6 s |
| 36 | 300 | 0.2 s | 1.5 s | 7 s | 1.5 s |
| 300 (44,850 pairs) | 50 | 2.5 s | 11 s | 21 s | 33 s |
| 300 | 300 | 7 s | 90 s | 5 minutes | 90 s |

With `--by-region`, it's the number of regions that matters. The last census, as 12 regions, takes
0.6 s for groups of 3.

## What's proved
These are the main promises. Each is proved of the counting, for any people that it's given.
- **Every chance is exact.** For every group size, the chances of talking directly, only through an
  interpreter, and either way are what you'd get by listing every group of different people. So a
  group with two shared languages or two interpreters is counted once, nobody is paired with
  themselves, and no chance is below 0 or above 1. src/groups.stet has the definitions.
- **Pooling loses nobody and counts nobody twice.** For each combination of languages, combined
  districts have just the people that they have between them, and no district is pooled twice. The
  same goes for a region, whatever other regions its districts are in.
- **`between` is exact too,** and leaves out no pair. "More than one" and "Just one" add up to the
  last row, which counts the same groups as `chance` does for those people.
- **`reach` picks a best set.** No set of the same size, or a smaller one, reaches more people, and
  the number that it reaches is right.

Smaller rules are proved of the steps before the counting, once the files' cells have been read.
- Each row's people end up once, in the district and the combination that the row names. No district
  or language is listed twice, and no combination of 0 people is kept.
- A row is never counted if a language has unequal brackets, or if a name is recognized as a total or
  as not a language. The check for two languages written as one finds such a name if and only if the
  census has one.
- Each district is in just the regions that the regions file gives it. A file is refused if it leaves
  out a district of the census, or gives one two regions without `--overlap`.
- The districts selected are just those named, or all of them if none is, and `-r` names just its
  regions' districts. A name is refused if and only if it's unknown.
- `--by-region` lists just the regions named, or if none is, all that have a district in the census.
  None is listed twice. The check for `between` refuses them if and only if two have people in common,
  and otherwise they have each selected person just once.
- Given the regions that are used, the check behind the warnings finds each district that one lists
  and the census lacks. It finds each once for a region, and finds no other.

Each proof is about one step, and not a whole run. The proofs don't rule out a crash, or a run that
takes too long. They rely on Stet's libraries, and on `name_key` in src/naming.stet to say when two
names are the same.

## What's only tested
- **Reading the files** is tested. That covers the CSV, the languages and the count in a row, accepting
  a good file, and refusing a bad one, such as one in which stray quotes hide a row. So is the rule
  that `--overlap` changes no answer for a file that's accepted without it.
- **Joining the steps** is tested: that each command passes on your options, puts `-r` and `-d`
  together, and prints each answer under the right label. So is the last row of `compare`, which
  pools the selected districts, or copies a row that already has all their people.
- **The printed figures** are tested for rounding and for reducing fractions. So is the number of
  people that's printed, which `reach` also divides by for its shares.
- **Names** are tested for which ones match, which spelling is shown, which are totals or aren't
  languages, and where a name is cut in looking for two languages.
- **The order of rows** is tested, and so are listing no pair twice, the set that `reach` picks in a
  tie, and the set sizes that it lists.
- **Messages, warnings and exit codes** are tested, with their lines, names and order, and so is the
  choice of regions to warn about.

Besides examples, the tests draw small censuses and regions with mixed spellings and column orders,
run each command on them, and compare every printed cell with a model that lists every group.
Scripts run the built program on a billion people, and check that 800,000 rows of 0 are cheap.

To check all of this, run `stet prove --thorough`, and then `stet test --thorough --scripts`.
