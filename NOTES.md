# Notes

## Rules that must always hold
1. Every chance is exact, and never an estimate, however large the census is. It's the number of groups that can talk, out of all the groups that could be chosen. In `between`, each group is under either "More than one" or "Just one", never both, and together they give just what `chance` gives for the same selection.
2. A group is counted once, even if it shares two languages or has two members who could interpret.
3. Nobody is paired with themselves. So `between --by-region` is refused for regions that have people in common.
4. A region, or any other combination of districts, is calculated from its districts' pooled people, whatever other regions they're in. So groups across district lines are included, and nobody is lost or counted twice, however selections overlap.
5. No language set of the same size reaches more people than the one chosen.
6. No answer comes from a census that can't be understood, or from part of a file, as when ditto marks hide a row of a census or a regions file. Nor does one come from a census with any of README.md's "Slips that are refused", wherever the row is and however the name is typed. The rules for slips refuse no other census.
7. `--overlap` changes no answer for a regions file that's accepted without it, but it may add warnings. With it, no region that's used lacks one of its listed districts without a warning.
8. In an accepted census, rows of 0 people change no count or chance.

## Other rules
The owner has decided these:
- A group can't use an outsider to interpret, or a chain of two interpreters. So a pair can only talk directly.
- Rows that repeat a district and a combination add up, as in a table that's split by age.
- The user doesn't give the total population. So a file that's cut short after a row, or inside its last count, is read as a smaller census.
- Pairs that tie in `between` keep the file's order, by the first name and then the second.
- README.md's "Known limits" are accepted. So is the speed of the interpreter count, so long as README.md gives the times.

The rest are our own choices.

### Reading the files
- A file is refused if two columns have the name of one that's read.
- A count is digits alone. A blank, suppressed, negative or fractional count is refused, and so is a census of more than 2^63 - 1 people.
- A row with a blank district, a blank language beside a `+`, or the same language twice is refused, and so is a census with no rows.
- A quoted cell may run over several lines, unless its row's cells also hold enough commas for another row. That's refused, since two ditto marks would hide a row in just that way. So is a file in which both the header and a row run over several lines. For these rules, a line ends at an LF or a CR, but the line numbers in messages count only LFs.
- A regions file isn't checked for slips, since its rows hold no people, so a region may be called `Total`. One with no rows is refused for the first district that it leaves out.
- In a regions file, a row for a district that the census lacks is checked like any other, so a blank name is refused there too, and so is a second region without `--overlap`. It can also be the first row that gives a region its order and spelling.

### Names
- Names match however an accent was typed. Since Turkish pairs them differently, i, ı, I and İ are all one letter. Each control character that isn't white space counts as invisible. The kind and number of spaces in a gap don't matter, but the gap does, so `N / A` isn't `N/A`.
- The first spelling in the file is the one that's shown. Without `--by-region`, districts keep the census's order, spelling and labels, even if `-r` picked them.
- In looking for a total, an accent or a vowel sign is part of the letter before it, so `étotal` and `totaĺ` are accepted. An invisible character doesn't separate words.
- Only the numbers of `(` and `)` in a name are compared, so `a) (b` is accepted, and so are other kinds of bracket. A name that also looks like a total is reported as a total.

### Answers and warnings
- People who speak no language are residents. They can be chosen, and then the group can't talk.
- Percentages have four places, and halves round up. Only the impossible is shown as 0%, and only the certain as 100%. Others that would round to those are `<0.0001%` and `>99.9999%`.
- `compare` ranks by the exact chance of talking either way, then directly, and then keeps the file's order. A district with too few people for a group is last, with `n/a`, and its people are still pooled.
- `between` doesn't refuse a selection with too few people for a group. Every row then has 0 and `n/a`.
- `between --by-region` is refused if a district that has people is in two of the regions that it would list, whatever the group size. It names the first such district in the census, and the first two of those regions in the file. A shared district of 0 people doesn't matter.
- `reach` leaves out a size that reaches nobody new, so its last row is the smallest set that reaches the most. Of sets that tie, it prefers the most widely spoken language, then whichever adds the most people to it, and between equals the first by name.
- A region with none of the census's districts isn't listed by `--by-region`, so it has no warnings.
- A warning spells the district as on the line that it gives, and the region as the tables do. Warnings come before the output, so they're given even if that can't be written.
