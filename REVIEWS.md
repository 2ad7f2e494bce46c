# Reviews

## 2027-01-08, at 417bef6

One small bug, in reading the rules. None was found in the points, evidence, splits or totals.

### Bug: a role that's used above its line, with no count, is read as a look-alike role

    approvers: Sato, Tanaka, Ito, Kato
    manager = Sato
    approve: managers
    managers = Tanaka, Ito, Kato

**Right answer:** refuse line 3, and exit with 2. `managers` is the exact name of a role that doesn't
hold Sato. NOTES.md says that a line is never guessed at (rule 6), and that a part is refused if it
could ask for two things, by any of the file's roles, "even those below it". The file is refused if
its last two lines are swapped, or if line 3 says `all managers`.

**What it did:** it exited with 0, said that the three managers' consent never matters, and gave Sato
1 point with 1 needed to pass. So Sato can approve alone.

### For the owner to decide

README.md or NOTES.md allows each of these, but they could hurt.

1. **`--total 100` refuses a simple rule that has exact points out of 100.** Try
   `directors = A, B, C, D, E`, `managers = F, G, H, I, J` and `approve: all directors and one manager`.
   It exits with 2, even with `--safe`. Yet 20, 20, 20, 20 and 19, with 1 for each manager, is exact.
   Should interchangeable people get unequal points where nothing else fits your total?
2. **`--safe --total 100` can give no table, though safe points out of 100 exist.** Try
   `directors = A, B`, `managers = C, D, E, F, G, H`, `auditors = I, J`,
   `approve: one manager and two auditors` and `approve: one director and two managers`. It exits
   with 2. Yet 3, 8 and 46 for those roles are safe, and make the first line work. Of 6,446 drawn
   files of simple roles that had no exact points, 56 were refused like this. Should it fall back on
   stricter safe points?
3. **Without `approvers:`, a role's name with other spacing becomes a person.** With `部　長 = 佐藤`,
   `課　長 = 田中、伊藤`, `管理職 = 部長、課長` and `approve: 2 管理職`, all three real people get zero.
   Likewise `deputy` for `deputies` is a person, and `田中　伊藤　加藤` or `Ito & Kato` is just one.
   Each exits with 0. Should the `approvers:` line be required?
4. **Two people can become one without a warning.** `approvers: Clerk # 1, Clerk # 2` with
   `approve: Clerk # 1 and Clerk # 2` gives one `Clerk`, who passes alone. Two people in different
   roles whose names differ only by a kanji's variant selector also share a row.
5. **"Two tests aren't enough" comes with no evidence, and a split may have a test too many.** Of 491
   ten-person policies that were built from three tests, 21 were split into four.

### What was tried

- 31,000 drawn policies for seven to ten people, in 144,000 runs with and without `--safe` and
  `--total`. A separate model checked the verdict on every group, the evidence, who never matters,
  the rounding, and the safe points' counts and people to add. Nothing differed or panicked, and the
  slowest run took 0.6 s. A file of 50,000 lines took under a second.
- 970 totals of up to 100 where rounding spoils exact points, for eight to ten people. An exhaustive
  search, with equal points for interchangeable people, agreed on each smallest sum and each refusal.
- 2,000 ten-person policies built from two tests. None was split into more.
- About 50 odd files (look-alike titles, people in two roles, full-width text, separators, line
  endings, a file twice over or cut short) and 17 odd uses of `--total`. Also a link, a pipe, a
  folder, UTF-16, a full disk, and the command's output as its input.
