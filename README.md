# shared-language

From multilingual census counts, this command works out the exact chance that randomly chosen
residents can all talk together, directly or through one interpreter. It also compares districts,
and picks the set of up to three languages that reaches the most people.

Build it with `stet build -o tmp/shared-language`, and put that file on your PATH.

## The census
It's a CSV file in UTF-8, or `-` for standard input. Each row gives the number of people in a
district who speak **exactly** that combination, so each person is in one row. Leave out any totals.

    district,languages,people
    Lakeside,French,5200
    Lakeside,French+German,2100
    Southgate,,100

Join languages with `+` or `;`. An empty cell is for people who speak none, such as infants.
Any name that isn't refused below is taken for one language, so spell each language just one way.
Case, extra spaces and invisible characters don't matter, but accents and punctuation do.

### Slips that are refused
These would give a believable, wrong answer, so every command refuses the census, and gives the line
and the name. The whole file is checked, even rows of 0 people and districts that `-d` leaves out,
but other columns are ignored.
- **A total.** The name of a district or a language has the word `total`, `totals` or `subtotal`,
  with no letter directly before or after it. `Grand Total` and `Total:` are refused, and `Totalán`
  isn't. Leave the row out.
- **Not a language.** A language's whole name is `None`, `Not stated`, `Unknown`, `Other`, `N/A` or
  `NA`. Use an empty cell for people who speak none. A longer name, such as `Na (Mosuo)`, is
  accepted, and a district may have any of these names.
- **Two languages as one.** A language's name is cut at every `,` and `/`. It's refused if that makes
  two or more pieces, and each is the name of a language somewhere in the file. So `"French, German"`
  is refused if the file has both French and German. Join them with `+`. Otherwise it's one language,
  as `"Arabic, Moroccan"` is in a file with no Moroccan.

These are simple rules, and they miss some slips, such as a total called `All` or `Subtotals`, a
language called `Others` or `N / A`, or `French/German` in a file that has German nowhere else.

## Commands
Each one uses every district, or just those that you name, as in `-d Lakeside -d Hillside`.
`--group` sets how many people are chosen, from 2 (the default) to 100.

`chance` pools the districts' people. A group talks *directly* if all its members share a language.
An *interpreter* is a member who shares some language with each of the others.

    $ shared-language chance examples/valley.csv --group 3
    3 districts combined: 20,000 people, 1,333,133,340,000 possible groups of 3

    Can all talk                   Chance           Groups  Exactly
    directly                     22.4904%  299,826,762,300  999422541/4443777800
    only through an interpreter  12.7806%  170,382,745,000  34076549/266626668
    either way                   35.2710%  470,209,507,300  4702095073/13331333400

`compare` ranks the districts, and ends with their people pooled.

    $ shared-language compare examples/valley.csv --group 4
    Chance that 4 residents can all talk directly or through an interpreter

    District              People  Directly  Either way
    Hillside               6,000  92.2569%    94.9102%
    Southgate              4,000  77.2401%    77.2401%
    Lakeside              10,000  61.8597%    77.0553%
    3 districts combined  20,000  10.5361%    30.2723%

`reach` picks the languages. A set reaches everyone who speaks at least one of them.

    $ shared-language reach examples/valley.csv
    3 districts combined: 20,000 people

    Languages  Reached     Share  Best set
            1    9,600  48.0000%  French
            2   16,680  83.4000%  French + German
            3   19,280  96.4000%  French + German + Italian

It exits with 1 for a mistake in the census, an unknown district or too few people for a group, with
2 for a wrong option or a file that can't be read, and with 3 if its output can't be written.

## Speed
Time depends on the number of combinations and how they overlap, and hardly on the number of people.
Counting the groups with an interpreter is the slow part, and `--direct` leaves it out of `chance`
and `compare`. These times are for `chance` on four cores, with made-up counts.

| Combinations | Group size and time | With `--direct` |
|-|-|-|
| 300, of up to three of 40 languages | 10 in 0.2 s, 100 in 17 s | 100 in 0.1 s |
| 2,000, of up to three of 120 languages | 3 in 0.2 s, 5 in 8 s | 100 in 0.4 s |
| 15,000, of up to three of 120 languages | 3 in 40 s, 4 in over 5 minutes | 100 in 4 s |
| all 127 of 7 languages | 5 in 0.5 s, 6 in 4 s | 100 in under 0.1 s |
| all 1,023 of 10 languages | 3 in 0.4 s, 4 in 84 s | 100 in under 0.1 s |

Even the direct chance is slow if many people each speak a different 20 or more of the same
languages. For 24 people who each lack one of 24 languages, it takes 20 s.

## What's proved
For any rows, once their cells have been read:
- A row is never counted if one of its names is recognized as a total, or as not a language.
  Recognizing those names is only tested.
- In a census that's accepted, no language's name cuts into two or more of its languages. The search
  for such a name finds one if and only if there is one.
- Each row's people end up once, in the district and the combination that the row names, whatever the
  order of the rows, or of the languages in a cell. No district or language is listed twice.
- The districts selected are just those named, or all of them if none is. A selection is refused if
  and only if a name is unknown.
- No district is pooled twice. Combined districts have, for each combination of languages, just the
  people that the districts have between them.
- All three chances are exact, for every group size. Each is what you'd get by listing every group of
  different people and counting those that share a language, those that share none but have an
  interpreter, or both kinds. So a group with two shared languages or two interpreters is counted
  once, and nobody is paired with themselves. src/groups.stet has the definitions.
- Every chance and share is from 0 to 1, so "only through an interpreter" is never negative. That's
  checked at run time too.
- No set of languages of the same size, or a smaller one, reaches more people than the one chosen,
  and the number that it reaches is right.

The proofs begin at a row's district, list of languages and count, and end at the numbers and
languages that are handed over for printing. They're about calls that return, so they don't rule out
a crash, or a run that takes too long. They rely on Stet's libraries, and take two names to be the
same if `name_key` in src/naming.stet says so.

## What's only tested
- Reading the CSV, splitting a cell into languages, reading a count, and refusing a bad census.
- Which names are totals or aren't languages, that a name is cut at just `,` and `/`, the line and
  the name that a slip is reported with, and that names which are only like a slip are accepted.
- That names match whatever their case, spacing, invisible characters or way of typing an accent,
  and which spelling is shown.
- The number of people that's printed for a district, which `reach` also divides by for its shares.
- That each command passes your options and districts to the proved steps, and prints their answers
  under the right labels and names.
- The ranking in `compare`, which set `reach` picks in a tie, and which set sizes it lists.
- Rounding, reducing fractions, messages and exit codes.

Besides examples, the tests draw small censuses with mixed spellings and column orders, run each
command on them, and compare every printed cell with a model that lists every group. A script runs
the built program on a billion people.
