# Notes

## Open questions
- **What are the office's thresholds?** SPEC.md gives none. A cell needs 3 employers, none of them
  with more than 80% of its jobs or of its wages. Options change both numbers.
- **Who is one company?** Whatever the reports' `company` column says. Nothing links a subsidiary to
  its owner, so the office has to give them the same name or id. "Acme Inc" and "Acme Inc." are two
  employers, and so are 7 and 007. Dropping punctuation would join those, and some that do differ.
- **Is a cell with no reports a secret?** We assume that it's common knowledge. It's published as 0,
  and is never hidden to protect another cell.
- **Is rule 8 worth its cost?** We assume so, since without it an employer can get a rival's exact
  figures. On made-up surveys it hides 1% of what would be published for 80 counties, and 16% for 3,000.
- **How far does "simple subtraction" go?** We take it to cover rules 2 to 4 and 8. Closing these too
  would hide more:
  - Several totals can give a sum of blanks that one company dominates. A made-up survey of 370,000
    reports had 33 such pairs of cells, with shares of 81% to 96%. Subtracting from one total, in
    another order than rule 3's, can do the same.
  - No figure is negative, so a blank has a range. If it's 1,000, its row and column are covered by 300
    each, and the fourth corner is 5, a reader knows that it's from 995 to 1,300.
  - Two releases of the same reports with different thresholds can fill in each other's blanks.
- **Is one large cover better than several small ones?** We take one. So 100 jobs at a lone employer are
  covered by a cell of 100,000, even where two cells of 15 would do.
- **Is a reports file with only a header a mistake?** It's published, as tables of zeros.

## Rules that must always hold
1. A cell with too few employers, or one dominant employer, is never published. Branches of the same
   company count as one employer.
2. No published total has exactly one hidden part, and no hidden total has all its parts published.
3. What's left of a published total, once its published parts are subtracted, doesn't expose a
   business either.
4. No blank can be worked out by adding and subtracting any number of published totals.
5. Every visible number is the exact total of the reports.
6. A cell hidden in one table is hidden in all of them, and the public tables never say why.
7. Every blank has a private explanation.
8. No adding and subtracting of totals leaves only cells that one company has to itself. Nor can that
   company, which knows those cells, work out a sensitive cell that would expose someone else.

## Other rules
- A cell's jobs and wages are hidden together, even if only one of them is sensitive.
- Company names match whatever their case, spacing and invisible characters, and an i matches with or
  without its dot. A name with nothing visible is refused. Codes and establishments match exactly,
  apart from spaces around them.
- A report of no jobs and no wages makes no employer, so a cell that has only those is hidden.
- Rule 3 subtracts down through hidden subtotals, first along one axis and then along the other, in
  both orders.
- In rule 8, a company has a cell to itself if the cell has no parts, and nobody else reports any jobs
  or wages there. If nobody does at all, it has to be the only one that reported. A sensitive cell
  would expose someone else if the other companies' reports in it break rule 1 by themselves.
- Covers are chosen for remainders, then lone blanks, then chains, and then rule 8. The first two go
  through the totals from the end of the tables to the start, by industry before region.
- An explanation describes the tables as they stood when its cell was chosen. A total that it names,
  or more of that total's parts, may have been hidden afterward.
- A cover's size counts its own jobs, and those of the smallest cells that it would force to be
  hidden next. Ties go to the smaller cell, and then to the later one in the tables.
- A remainder is covered by the smallest cell that's large enough alone, or else by several small ones.
- The order of the reports never changes the public tables. Rows and columns follow the order of the
  hierarchy files, with each total before its parts.
- Wages are printed with two decimal places. Signs, separators and exponents are refused in the input,
  and so are reports whose grand total doesn't fit in 63 bits of jobs or cents.
- A code or a name that a spreadsheet would run as a formula is written with a ' before it.
