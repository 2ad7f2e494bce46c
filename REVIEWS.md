# Reviews

## 2027-01-08, at 417bef6

One small bug, in reading the rules. None was found in the points, evidence, splits or totals.

### Bug: a role that's used above its line, with no count, is read as a look-alike role

    approvers: Sato, Tanaka, Ito, Kato
    manager = Sato
    approve: managers
    managers = Tanaka, Ito, Kato

**Right answer:** refuse line 3, and exit with 2. `managers` is the exact name of a role that doesn't
hold Sato. NOTES.md says that a line is never guessed at (rule 6), and that a part is refused if it
could ask for two things, by any of the file's roles, "even those below it". The file is refused if
its last two lines are swapped, or if line 3 says `all managers`.

**What it did:** it exited with 0, said that the three managers' consent never matters, and gave Sato
1 point with 1 needed to pass. So Sato can approve alone.

### For the owner to decide

README.md or NOTES.md allows each of these, but they could hurt.

1. **`--total 100` refuses a simple rule that has exact points out of 100.** Try
   `directors = A, B, C, D, E`, `managers = F, G, H, I, J` and `approve: all directors and one manager`.
   It exits with 2, even with `--safe`. Yet 20, 20, 20, 20 and 19, with 1 for each manager, is exact.
   Should interchangeable people get unequal points where nothing else fits your total?
2. **`--safe --total 100` can give no table, though safe points out of 100 exist.** Try
   `directors = A, B`, `managers = C, D, E, F, G, H`, `auditors = I, J`,
   `approve: one manager and two auditors` and `approve: one director and two managers`. It exits
   with 2. Yet 3, 8 and 46 for those roles are safe, and make the first line work. Of 6,446 drawn
   files of simple roles that had no exact points, 56 were refused like this. Should it fall back on
   stricter safe points?
3. **Without `approvers:`, a role's name with other spacing becomes a person.** With `部　長 = 佐藤`,
   `課　長 = 田中、伊藤`, `管理職 = 部長、課長` and `approve: 2 管理職`, all three real people get zero.
   Likewise `deputy` for `deputies` is a person, and `田中　伊藤　加藤` or `Ito & Kato` is just one.
   Each exits with 0. Should the `approvers:` line be required?
4. **Two people can become one without a warning.** `approvers: Clerk # 1, Clerk # 2` with
   `approve: Clerk # 1 and Clerk # 2` gives one `Clerk`, who passes alone. Two people in different
   roles whose names differ only by a kanji's variant selector also share a row.
5. **"Two tests aren't enough" comes with no evidence, and a split may have a test too many.** Of 491
   ten-person policies that were built from three tests, 21 were split into four.

### What was tried

- 31,000 drawn policies for seven to ten people, in 144,000 runs with and without `--safe` and
  `--total`. A separate model checked the verdict on every group, the evidence, who never matters,
  the rounding, and the safe points' counts and people to add. Nothing differed or panicked, and the
  slowest run took 0.6 s. A file of 50,000 lines took under a second.
- 970 totals of up to 100 where rounding spoils exact points, for eight to ten people. An exhaustive
  search, with equal points for interchangeable people, agreed on each smallest sum and each refusal.
- 2,000 ten-person policies built from two tests. None was split into more.
- About 50 odd files (look-alike titles, people in two roles, full-width text, separators, line
  endings, a file twice over or cut short) and 17 odd uses of `--total`. Also a link, a pipe, a
  folder, UTF-16, a full disk, and the command's output as its input.

## 2027-01-08, a second review, at 6a14f42

One more small bug, again in reading the rules. None was found in the searches or the totals.

### Bug: a declared approver whose title holds "and" becomes two people

    approvers: Sales and Marketing Head, Finance Head, Legal Head
    heads = Sales and Marketing Head, Finance Head, Legal Head
    approve: two heads

**Right answer:** three rows of 1 point with 2 needed to pass, or else refuse line 1. NOTES.md says
that the table lists exactly the declared people (rule 8). README.md writes these lists with commas,
and gives `and` a meaning only in an `approve:` line. The same title is refused as a role's name.

**What it did:** it exited with 0 and gave four rows of 1 point, with 2 needed to pass. Two of them
are `Sales` and `Marketing Head`, so one person's rows pass a rule that takes two people. It does the
same without the first line.

Reading `and` as a comma in these lists is deliberate, though undocumented: a test expects it of
`approvers: C, b and Ａ, D`, and rule 9 covers older files that use it in a role's list.

### The first review's bug also happens with a count

    manager = A, B, C
    approve: all three managers
    managers = D, E

**Right answer:** refuse line 2, since `managers` has two people. It's refused if the last two lines
are swapped. **What it did:** it exited with 0, and gave A, B and C a point each, and D and E zero.

### For the owner to decide

README.md or NOTES.md allows each of these, but they could hurt.

6. **`--total 100` can refuse a split, though an exact one out of 100 exists with equal points.** Try
   `directors = A, B, C, D`, `managers = E, F`, `heads = G, H, I, J`,
   `approve: one director, two managers and one head` and
   `approve: all directors, one manager and all heads`. It exits with 2. Yet 1, 44 and 13 for those
   roles in one test, and 100, 0 and 0 in another, are exact when both are needed. It's rare: 3 of
   31,070 drawn files that need a split. For some files it depends on the order of the roles. Should
   it try other splits?
7. **"One of" before a list can ask for all of them.** With `president`, `treasurer` and `secretary`
   as roles of one person each, `approve: one of president, treasurer, secretary` exits with 0 and
   needs all three. With their own names, the line is refused. Should this one be too?
8. **`approvers =` for `approvers:` turns off the check on names without a warning.** With
   `approvers = Sato, Ito, Abe`, `x = Sato, Itou` and `approve: all x`, `Itou` gets a point and Ito
   gets zero. Likewise `approval = Sato and Ito` is a role, so it approves nothing. Should a role that
   no line uses be pointed out?
9. **Safe points can make even a file's only line fail.** With five directors and five managers,
   `approve: one director and two managers` takes six consents in place of three. The answer says so.
   No line worked as written in 18% of those 31,070 files. Is that tolerable?

More on 5: the number of tests can depend on the order of the roles. With three directors, three
managers and four heads, "one director, two managers and one head, or all heads, or all directors"
takes 11, 12 or 13.

### What was tried

- Inputs that were changed step by step to make the command slow: 8,500 for splits, and 80,000 for
  `--total` on exact points, 55,000 of them above 100. Also 10,600 policies built from rotations and
  swaps of ten people. Nothing panicked, each table was right on every group, and the slowest run
  took 0.9 s. The refused totals weren't compared with an exhaustive search.
- 112,000 policies built from tied points, to reach evidence of more than two groups. The 173 that
  did had three to seven groups, and each was a true trade.
- 89,000 files of simple roles, against builds from before `approvers:`, `--safe` and `--total`
  (rules 9, 12 and 14). Every answer was the same. Reversing and repeating the `approve:` lines
  changed no plain answer, and reversing the roles changed no smallest sum. Safe points that were
  written out as rules came back as the same points.
- About 50 odd files (titles, accents, kana and kanji forms, separators, ways to write a count, wrapped
  lines, Shift JIS), a dozen odd command lines, and a closed input and output.
