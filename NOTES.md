# Notes

## Open questions about the spec
- **Who is the interpreter?** We take it to be a member of the group, who shares at least one language with each of the others. An outsider doesn't count, and nor does a chain of two interpreters. So a pair can only talk directly.
- **How small is a small group?** We accept 2 to 100 people, and refuse any other size.
- **May a combination appear twice in a district?** We add its rows up, since a table that's split by age or by mother tongue repeats combinations. So a row of totals has to be left out of the file, or its people are counted again, with no warning. The alternative is to refuse a district called Total, or a repeated combination.
- **Whom does a set of languages reach?** We take it to be everyone who speaks at least one of them.
- **Should a name that looks like a mistake be refused?** We take any text for a language, with no warning. So people listed under `None` or `Not stated` can talk to each other, `"French, German"` and `French/German` are each one language, and `Francais` isn't `Français`, nor `K'iche'` `K’iche’`. Real names have commas and slashes too, so the alternative is a list of the allowed languages.
- **Should a file have to show that it's whole?** One that's cut short after a row, or inside its last count, is read as a smaller census. The alternative is to ask for the total population, and check it.
- **How large a census does the interpreter count have to handle?** It's always exact, so with 15,000 combinations a group of 4 takes over five minutes (README.md has more times). The alternative is an estimate, which the spec's "exact" seems to rule out, or a search for a faster way to count.

## Rules that must always hold
1. Every chance is exact: it's the number of groups that can talk, out of all the groups that could be chosen, however large the census is.
2. A group is counted once, even if it shares two languages or has two members who could interpret.
3. Nobody is paired with themselves.
4. Combined districts are calculated from their pooled people, so groups across district lines are included, and nobody is lost or counted twice.
5. No language set of the same size reaches more people than the one chosen.
6. A census that can't be understood is refused, and never gives an answer from part of its rows.

## Other rules
- People who speak no language are residents. They can be chosen, and then the group can't talk.
- Names of districts, languages and columns match whatever their case, their spacing, how an accent was typed, or any characters that can't be seen. Since Turkish pairs them differently, i, ı, I and İ are all one letter. The first spelling in the file is the one that's shown.
- Columns may be in any order, and other columns are ignored. A census that has two columns called district, languages or people is refused.
- A count is digits alone. A blank, suppressed, negative or fractional count is refused, and so is a census of more than 2^63 - 1 people.
- A row with a blank district, a blank language beside a `+`, or the same language twice is refused, and so is a census with no rows.
- A quoted cell may run over several lines, unless its row's cells also hold enough commas for another row. That's refused, since two ditto marks would hide a row in just that way. So is a file in which both the header and a row run over several lines.
- A district that's named twice on the command line is used once.
- Percentages have four places, and halves round up. Only the impossible is shown as 0%, and only the certain as 100%. Others that would round to those are `<0.0001%` and `>99.9999%`.
- `compare` ranks by the exact chance of talking either way, then directly, and then keeps the file's order. A district with too few people for a group is last, with `n/a`, and its people are still pooled.
- `reach` leaves out a size that reaches nobody new, so its last row is the smallest set that reaches the most. Of sets that tie, it prefers the most widely spoken language, then whichever adds the most people to it, and between equals the first by name.
