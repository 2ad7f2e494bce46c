# Notes

## Rules that must always hold
1. No table passes a group that my rules refuse, whatever the total. Exact points and splits also pass every group that my rules approve.
2. With safe points, nothing is lost silently, whatever the total. Every approved group that doesn't pass contains a listed group or one like it.
3. Someone whose consent never matters is pointed out and gets zero points, and nobody else is said never to matter. Only safe points can give anyone else zero, and then that person is pointed out too.
4. I'm never told that no points exist without being shown groups that prove it.
5. When one test is enough, interchangeable people get the same points. Without `--total`, no smaller such points would work.
6. A line that can't be understood is refused, and never skipped or guessed at. So a part that gives a role's exact name is never read as a look-alike role, whatever the order of the lines.
7. The empty group is refused, everyone together is approved, and one more consent never undoes an approval.
8. If I declare my approvers, the table lists exactly those people, in my order.
9. With `--total N`, every test that's printed needs exactly N to pass.

## Other rules

### Names and roles
- Names are compared without regard to case, runs of spaces, character width or invisible characters. Those include the selectors that pick a kanji's variant form, and a name is printed as it was first written. The same name in two roles is one person, and a name listed twice in one role is refused.
- A count is a number from one to ten, in words or digits. So `1001 Sato` and `Zero Mostel` are people even without an `approvers:` line, and so are `0 managers` and `12 managers` if there's no such role.
- In a role's list, another role has to be named exactly.
- A role is refused if an earlier line has someone from outside it whose name reads as that role, such as `director` above `directors = …`. That goes for declared approvers too. No name can hold a colon or `=`.
- A role called `approvers` is used if a later role includes it, or a later part asks for some of it, even as `one approver`. Naming its people, or another role of the same people, isn't a use.
- People who appear in no rule still count toward the limit of ten.

### Comments
- A `#` line may be indented. Invisible characters beside a `#` are ignored, and don't count as spaces. Only a line's first `#` is looked at.

### Parts of an `approve:` line
- A role of one person needs no count.
- `all three of managers` counts as `all`, so a part with no count may follow it. A number that's part of a person's or a role's name isn't a count.
- A line that no group could meet is refused, as is `all three managers` if there aren't exactly three.
- A part is refused if it could ask for two different things, by any of the file's roles or people, even those below it. `one director` is refused if there are roles called both `director` and `directors`.
- A part such as `2 floor` has the exact names of both `2 floor` and `floor`. If those have different people, it's refused unless both are above it, and it can only be asking for `2 floor`.

### Points, evidence and splits
- People who never matter are listed as that alone, and not also as interchangeable.
- "Small" points have the lowest sum, given that interchangeable people get equal points. Of those, the ones with the lower points for people listed earlier are chosen.
- Evidence of more than two groups may take a group several times.
- A split may need either test or both. Its points are small, but not always the smallest.

### Safe points
- The opening paragraphs describe the rules, and not the safe points.
- Groups are in this order: fewer members first, and then the one that has the earliest person in the table who isn't in both.
- Once it's settled which groups pass, the points and total are those that the command gives for rules that approve just those groups.
- The count of groups that safe points pass covers everyone in the table, whether they matter or not.
- The groups that are short of points are listed in the order above. Those that differ only by swapping interchangeable people share the first one's row, even if they meet other lines.
- The people to add to such a group are those with the most points, and then those listed earlier.

### Totals
- A split's rounded points are judged as a whole, so one of its tests may pass more groups than before.
- Points that take the place of a test's rounded ones are equal for people who are interchangeable in that test.
- The message for a refused total names the first refused group, in the order above, that rounding would pass. It doesn't say that no points exist.
