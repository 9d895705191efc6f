# Notes

## Open questions about the spec
None.

## Rules that must always hold
1. Every chance is exact: it's the number of groups that can talk, out of all the groups that could be chosen, however large the census is.
2. A group is counted once, even if it shares two languages or has two members who could interpret.
3. Nobody is paired with themselves.
4. Combined districts are calculated from their pooled people, so groups across district lines are included, and nobody is lost or counted twice.
5. No language set of the same size reaches more people than the one chosen.
6. A census that can't be understood is refused, and never gives an answer from part of its rows.
7. A census with a row that README.md's "Slips that are refused" describes never gives an answer, wherever the row is and however the name is typed. Those rules refuse no other census, and change no answer.
8. Every chance in `between` is exact. Each group is under either "More than one" or "Just one", never both, and together they give just what `chance` gives for the same selection.
9. A region's answer is that of its districts' pooled people. Nobody is lost or counted twice, however selections overlap.
10. A region's own row in `compare` is the same, whatever other regions its districts are in.
11. `--overlap` changes no answer for a regions file that's accepted without it. It may add warnings.
12. With `--overlap`, no region that's used lacks one of its listed districts without a warning.
13. No answer comes from a language's name with unequal brackets, or from a census or a regions file in which ditto marks hide a row.
14. In an accepted census, rows of 0 people change no count or chance.
15. `between --by-region` is refused for regions that have people in common.

## Other rules
The owner has decided these:
- The interpreter is a member of the group, who shares at least one language with each of the others. An outsider doesn't count, and nor does a chain of two interpreters. So a pair can only talk directly.
- A group has 2 to 100 people, and any other size is refused.
- Rows that repeat a district and a combination add up, as in a table that's split by age.
- A set of languages reaches whoever speaks at least one of them.
- There's no list of allowed languages. So `Francais` isn't `Français`, nor `K'iche'` `K’iche’`.
- The user doesn't give the total population. So a file that's cut short after a row, or inside its last count, is read as a smaller census.
- The interpreter count is exact, and never an estimate. Its present speed is accepted, so long as README.md gives the times.
- `between` ranks its pairs as `compare` ranks districts. Ties keep the file's order, by the first name and then the second.
- The limits that README.md lists under "Known limits" are accepted.

These are our own choices:
- People who speak no language are residents. They can be chosen, and then the group can't talk.
- Names of districts, languages and columns match whatever their case, their spacing, how an accent was typed, or any characters that can't be seen. Those include each control character that isn't white space, such as DEL or NUL. Since Turkish pairs them differently, i, ı, I and İ are all one letter. Spacing is the kind and number of spaces in a gap, and not whether there is one, so `N / A` isn't `N/A`. The first spelling in the file is the one that's shown.
- In looking for a total, an accent or a vowel sign is part of the letter before it, so `étotal` and `totaĺ` are accepted. A character that can't be seen doesn't separate words.
- Only the numbers of `(` and `)` in a name are compared, so `a) (b` is accepted, and so are other kinds of bracket. A name that also looks like a total is reported as a total.
- Columns may be in any order, and other columns are ignored. A census that has two columns called district, languages or people is refused.
- A count is digits alone. A blank, suppressed, negative or fractional count is refused, and so is a census of more than 2^63 - 1 people.
- A row with a blank district, a blank language beside a `+`, or the same language twice is refused, and so is a census with no rows.
- A quoted cell may run over several lines, unless its row's cells also hold enough commas for another row. That's refused, since two ditto marks would hide a row in just that way. So is a file in which both the header and a row run over several lines. For these rules, a line ends at an LF or a CR, but the line numbers in messages count only LFs.
- A district that's named twice on the command line is used once.
- Percentages have four places, and halves round up. Only the impossible is shown as 0%, and only the certain as 100%. Others that would round to those are `<0.0001%` and `>99.9999%`.
- `compare` ranks by the exact chance of talking either way, then directly, and then keeps the file's order. A district with too few people for a group is last, with `n/a`, and its people are still pooled.
- `reach` leaves out a size that reaches nobody new, so its last row is the smallest set that reaches the most. Of sets that tie, it prefers the most widely spoken language, then whichever adds the most people to it, and between equals the first by name.
- A region's first row gives its place and spelling even if the census lacks that row's district. Such rows are checked like any others, so a blank name is refused there too, and so is a second region without `--overlap`.
- A regions file has the census's rules for columns and quotes, but not those for slips, since its rows hold no people. So a region may be called `Total`. A file with no rows is refused for the first district that it leaves out.
- Without `--by-region`, districts keep the census's order, spelling and labels, even if `-r` picked them.
- `between` doesn't refuse a selection with too few people for a group. Every row then has 0 and `n/a`.
- The last row of `compare --by-region` has each person once, even if they're in several of the regions listed. So it can have fewer people than the rows above add up to. Its label counts the regions listed.
- `between --by-region` exits with 1 if a district that has people is in two of the regions that it would list, whatever the group size. It names the first such district in the census, and the first two of those regions in the file. A region that isn't listed doesn't matter, and nor does a shared district of 0 people.
- A warning spells the district as on the line that it gives, and the region as the tables do. Warnings come before the output, so they're given even if that can't be written.
- A region with none of the census's districts isn't listed by `--by-region`, so it has no warnings.
