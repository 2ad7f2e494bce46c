# Notes

## Rules that must always hold
1. The points approve exactly the groups that my rules approve, unless they're printed as safe points.
2. Someone whose consent never matters is pointed out and gets zero points, and nobody else is said never to matter. Only safe points can give anyone else zero.
3. I'm never told that no points exist without being shown groups that prove it.
4. A suggested split approves exactly the groups that my rules approve.
5. When one test is enough, interchangeable people get the same points. Without `--total`, no smaller such points would work.
6. A line that can't be understood is refused, and never skipped or guessed at.
7. The empty group is refused, everyone together is approved, and one more consent never undoes an approval.
8. If I declare my approvers, the table lists exactly those people, in my order.
9. A file that was accepted before approvers could be declared gets the same answer, or is refused for one of the three slips or the `#` that README.md describes.
10. Safe points never pass a group that my rules refuse, whatever the total.
11. With safe points, nothing is lost silently, whatever the total. Every approved group that doesn't pass contains a listed group or one like it, and everyone with zero points is pointed out.
12. Without `--safe` or `--total`, every answer is as it was before there were such options.
13. With `--total N`, every test that's printed needs exactly N to pass.
14. Without `--total`, every answer is as it was before there was such an option.
15. A part that gives a role's exact name is never read as a look-alike role, whatever the order of the lines.
16. A run that gave a table before safe points could be fitted to a total gives the same answer.

Rules 9, 12, 14 and 16 give way to four refusals: a look-alike role, `and` in a list of names, an uncounted part after a number and `of`, and an unused role called `approvers`.

## Other rules
- Names are compared without regard to case, runs of spaces, character width or invisible characters. Those include the selectors that pick a kanji's variant form, and a name is printed as it was first written. The same name in two roles is one person, and a name listed twice in one role is refused.
- A count is a number from one to ten, in words or digits. So `1001 Sato` and `Zero Mostel` are people even without an `approvers:` line, and so are `0 managers` and `12 managers` if there's no such role.
- A `#` line may be indented. Invisible characters beside a `#` are ignored, and don't count as spaces. Only a line's first `#` is looked at.
- A person with two roles fills one place, so "one director and two managers" always takes three people.
- In an `approve:` line, a role's final "s" may be added or left off, and a role of one person needs no count. In a role's list, another role has to be named exactly.
- A part of an `approve:` line is refused if it could ask for two different things, by any of the file's roles or people, even those below it. `one director` is refused if there are roles called both `director` and `directors`.
- `all three of managers` counts as `all`, so a part with no count may follow it. A number that's part of a person's or a role's name isn't a count.
- A part such as `2 floor` has the exact names of both `2 floor` and `floor`. If those have different people, it's refused unless both are above it, and it can only be asking for `2 floor`.
- A role is refused if an earlier line has someone from outside it whose name reads as that role, such as `director` above `directors = …`. That goes for declared approvers too. No name can hold a colon or `=`.
- A line that no group could meet is refused, as is `all three managers` if there aren't exactly three.
- Points are never negative.
- People who never matter are listed as that alone, and not also as interchangeable.
- A role called `approvers` is used if a later role includes it, or a later part asks for some of it, even as `one approver`. Naming its people, or another role of the same people, isn't a use.
- People who appear in no rule still count toward the limit of ten.
- "Small" points have the lowest sum, given that interchangeable people get equal points. Of those, the ones with the lower points for people listed earlier are chosen.
- A split may need either test or both. It gives interchangeable people unequal points only where that saves a test. Its points are small, but not always the smallest.
- More than two tests are suggested when two can't work. That comes with no evidence. The split has the fewest tests that any of its searches found, which needn't be the fewest possible.
- The evidence has just two groups whenever two are enough. Longer evidence may take a group several times.
- `--safe` prints safe points in place of the split, and still exits with 1. For bad input, or where exact points exist, it changes nothing.
- Safe points are equal for people who are interchangeable under the rules, and the opening paragraphs still describe the rules.
- Groups are in this order: fewer members first, and then the one that has the earliest person in the table who isn't in both.
- Of two sets of safe points, the better is the one under which a line works as written, at the first `approve:` line where they differ in that, or else the one that passes the first group on which they differ. The best settles which groups pass. The points and total are those that the command gives for rules that approve just those groups.
- The count of groups that safe points pass covers everyone in the table, whether they matter or not.
- The groups that are short of points are listed in that order, each with the first line that it meets. Those that differ only by swapping interchangeable people share the first one's row, even if they meet other lines.
- The people to add to such a group are the fewest that make it pass, choosing those with the most points, and then those listed earlier.
- `--total N` takes a whole number from 1 to 10000. Each person's points are multiplied by N, divided by their test's own total, and rounded up. Only the numbers in the table change.
- Those rounded points are printed unless they'd pass a group that the rules refuse. A split is judged as a whole, so one of its tests may pass more groups than before.
- Otherwise, each test that rounding would change gets the smallest points out of N that pass the same groups as before, with equal points for people who are interchangeable in that test. No other split is tried.
- If none are found for exact points or a split, the total is bad input. For safe points, the best safe points out of N are printed, and the total is bad input only if none pass any group.
- The best safe points out of N give zero to those who never matter (rule 2), even where points for them would let more groups pass.
- The message for a refused total names the first refused group that rounding would pass, and doesn't say that no points exist.
