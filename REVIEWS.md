# Reviews

## 2027-01-07, of commit 3348006
**No bug found.**

### What was tried
- 6,000 drawn runs of the four commands, against a separate model that lists every group. They mixed
  `-d`, `-r`, `--by-region`, `--overlap` and `--direct`, with ties, districts of 0 people, and varied
  spellings, column orders and line ends. About half had to be refused. Every table and exit code agreed.
- Odd files: lone CRs, UTF-16, ditto marks, control characters, names that are like slips, 2^63 - 1
  people and one more, a file given twice over, cut short, piped or reached through a link, and a
  full disk.
- Size: 2,000,000 rows (8 s), 200,000 districts in 10,050 regions that overlap (3 s), and 7,000
  languages in 100,000 rows (8 s for `chance`, 25 s for `reach`). README.md's times for `between`
  with 36 districts of 300 combinations hold, for groups of 2, 3 and 5.

### For the owner to decide
None of these breaks SPEC.md, README.md or NOTES.md, but each could hurt a user. The first four give
a believable answer, with no warning.
1. **With `--overlap`, a typo or a lost row shrinks a region.** In examples/overlap.csv, change the
   last row to `Hilside,Metro`, or cut it off. On examples/valley.csv, `compare --by-region -r Metro`
   then gives 10,000 people and 82.8983%, in place of 16,000 and 60.8686%. Without `--overlap` such a
   slip is refused, since Hillside would have no region. Should a row for an unknown district be
   reported?
2. **With `--overlap`, two places with one name are counted in full in both their regions.** Take the
   columns `region,district,languages,people`, and the rows `N,Newport,x,5`, `S,Newport,y,7` and
   `S,B,y,1`. With that as both files, `compare --by-region --overlap` gives N 12 people and S 13,
   where the rows say 5 and 8. The option turns off the check for every district, so a user who needs
   it for one area loses the check everywhere.
3. **Slips that the rules miss.** With 3 people under `French`, 3 under `German` and 2 under
   `French+German`, a pair's chance is 67.8571%. If a line break in a quoted cell takes the place of
   the `+`, that's a third language, and it's 25.0000%. `"French, German,"` is one language too, and so
   are names joined by the full-width `＋` or `；`, or the Arabic `؛`. People under `-`, `Others` or
   `No language` share a language, which `reach` can pick. Adding `All,French,5200` to the valley gives
   25,200 people.
4. **Different districts can be taken for one.** `Aßen` and `Assen` are pooled, and so are `Kırıkkale`
   and `Kirikkale`. That follows from ignoring case, but nothing shows that it happened.
5. **`between --by-region --overlap` refuses the ticket's own example**, unless `-r` picks regions that
   are apart. The ticket has it list them. It's the open question in NOTES.md, and the reason given
   there holds.
6. **`reach` takes minutes if nearly all the sets tie**, and README.md gives no times for it. With 10
   people for each one and each two of 120 languages, it takes 30 s, and of 200 languages (20,100
   rows), 385 s. With counts from 900 to 1,100, the latter takes 1 s. It isn't counted as a bug, since
   no real census is that even.

## 2027-01-07, of commit c2111c7
**One bug, of speed.** No count or chance was wrong for a census written as README.md asks.

### Bug: rows of 0 people turn seconds into minutes
A full cross-table of yes/no language questions has a row for every combination, and most of them are
0. Statistics packages write tables that way, and the program accepts them. This script, `full.py`,
makes one in which nobody speaks more than two languages:

    import sys, itertools
    L, D = int(sys.argv[1]), int(sys.argv[2])
    print("district,languages,people")
    for d in range(D):
        for k in range(1, L + 1):
            for c in itertools.combinations(range(L), k):
                n = 100 + d + sum(c) if k <= 2 else 0
                print(f"D{d},{'+'.join(f'L{x}' for x in c)},{n}")

| Census | Command | It took | Reading the file takes | After `grep -v ',0$'` |
|-|-|-|-|-|
| `full.py 12 200`: 12 languages, 200 districts, 21 MB | `between` | 113 s | under 5 s | 0.4 s |
| `full.py 20 1`: 20 languages, one district, 42 MB | `chance` | 156 s | 8 s | under 0.1 s |

Those times are on four cores. The output is the same with and without the rows of 0, since they add
nobody, so each run should take little more than reading the file does. These are groups of 2, so it
isn't the interpreter count, whose speed the owner has accepted. README.md does say that time depends
on the number of combinations, but not that those which nobody speaks count too. Small tables don't
suffer: `chance` takes 0.3 s on all the combinations of 14 languages.

### What was tried
- Large numbers: about 5,000 runs of the four commands, against a separate model in exact arithmetic.
  They had counts of up to 10^17, groups of 2 to 100, up to 257 combinations, chances that round at a
  half, and ties among up to 30,000 districts in `compare` and 150 in `between`. Every table agreed.
- The command line: options that are repeated, empty, joined to their values or on both sides of the
  command, names that aren't UTF-8, closed input and output, and piping the program into itself.
- Text: names with separators, superscripts, wide or right-to-left letters or control characters,
  stray quotes, mixed line ends, and a title above the header.
- Speed: README.md's times for `chance` hold, in the cells that were tried (all but the two of over a
  minute). Also tried were censuses drawn like surveys, a few people with up to 40 languages, and
  `between` on 3,143 districts (22 s and 3 GB).

### For the owner to decide
These are besides the last review's six points. Each gives a believable answer, with exit code
0 and no warning.
1. **A second `--regions` replaces the first.** `-d` and `-r` add up when they're repeated, and with
   `--overlap` it's natural to give the official regions and a file of other areas. The first file
   isn't even opened: with `--regions nosuch.csv --regions examples/regions.csv`, nothing is said of it.
   It's noticed only if the second file leaves out a district, or a region that `-r` names. Many
   commands let the last option win, so it isn't counted as a bug. Should it be refused?
2. **A `;` inside a language's name splits it.** ISO 639-2 has names such as `Spanish; Castilian` and
   `Dutch; Flemish`. With 3 people under each, `reach` picks `Castilian + Dutch`. With 3 under
   `Chinese (Mandarin; other dialects)` and 3 under `Arabic (Egyptian; other dialects)`, a pair's chance
   is 100% in place of 40%, since all of them speak `other dialects)`. README.md says that `;` joins
   languages, but quotes don't protect it, and there's no way to write such a name.
3. **The wording of published tables is read as more languages.** With 3 people under `French only`, 3
   under `German only` and 2 under `French+German`, a pair's chance is 25.0000% in place of 67.8571%.
   So it is with `French`, `German` and `French and German`. And `NULL`, `nan` and `#N/A`, which other
   programs write for a missing value, are languages that `reach` can pick. `chance` never shows which
   languages it found, so the user has nothing to check.
4. **Control characters get past two of NOTES.md's rules.** They aren't counted as bugs, since
   it's hard to see how a real census would have them.
   - `French` followed by a DEL or a NUL is another language, though those can't be seen. With
     `A,French,3` and `A,French<DEL>,3`, a pair's chance is 40%.
   - Two ditto marks still hide a row if just a CR is between them, in a file whose other lines end in
     LF. The rows `A,x,3<LF>",y,4<CR>",z,5<LF>` give 8 people, where they list 12.
