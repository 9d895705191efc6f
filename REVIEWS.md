# Reviews

## 2027-01-07, of commit 3348006
**No bug found.**

### What was tried
- 6,000 drawn runs of the four commands, against a separate model that lists every group. They mixed
  `-d`, `-r`, `--by-region`, `--overlap` and `--direct`, with ties, districts of 0 people, and varied
  spellings, column orders and line ends. About half had to be refused. Every table and exit code agreed.
- Odd files: lone CRs, UTF-16, ditto marks, control characters, names that are like slips, 2^63 - 1
  people and one more, a file given twice over, cut short, piped or reached through a link, and a
  full disk.
- Size: 2,000,000 rows (8 s), 200,000 districts in 10,050 regions that overlap (3 s), and 7,000
  languages in 100,000 rows (8 s for `chance`, 25 s for `reach`). README.md's times for `between`
  with 36 districts of 300 combinations hold, for groups of 2, 3 and 5.

### For the owner to decide
None of these breaks SPEC.md, README.md or NOTES.md, but each could hurt a user. The first four give
a believable answer, with no warning.
1. **With `--overlap`, a typo or a lost row shrinks a region.** In examples/overlap.csv, change the
   last row to `Hilside,Metro`, or cut it off. On examples/valley.csv, `compare --by-region -r Metro`
   then gives 10,000 people and 82.8983%, in place of 16,000 and 60.8686%. Without `--overlap` such a
   slip is refused, since Hillside would have no region. Should a row for an unknown district be
   reported?
2. **With `--overlap`, two places with one name are counted in full in both their regions.** Take the
   columns `region,district,languages,people`, and the rows `N,Newport,x,5`, `S,Newport,y,7` and
   `S,B,y,1`. With that as both files, `compare --by-region --overlap` gives N 12 people and S 13,
   where the rows say 5 and 8. The option turns off the check for every district, so a user who needs
   it for one area loses the check everywhere.
3. **Slips that the rules miss.** With 3 people under `French`, 3 under `German` and 2 under
   `French+German`, a pair's chance is 67.8571%. If a line break in a quoted cell takes the place of
   the `+`, that's a third language, and it's 25.0000%. `"French, German,"` is one language too, and so
   are names joined by the full-width `＋` or `；`, or the Arabic `؛`. People under `-`, `Others` or
   `No language` share a language, which `reach` can pick. Adding `All,French,5200` to the valley gives
   25,200 people.
4. **Different districts can be taken for one.** `Aßen` and `Assen` are pooled, and so are `Kırıkkale`
   and `Kirikkale`. That follows from ignoring case, but nothing shows that it happened.
5. **`between --by-region --overlap` refuses the ticket's own example**, unless `-r` picks regions that
   are apart. The ticket has it list them. It's the open question in NOTES.md, and the reason given
   there holds.
6. **`reach` takes minutes if nearly all the sets tie**, and README.md gives no times for it. With 10
   people for each one and each two of 120 languages, it takes 30 s, and of 200 languages (20,100
   rows), 385 s. With counts from 900 to 1,100, the latter takes 1 s. It isn't counted as a bug, since
   no real census is that even.
