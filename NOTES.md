# Notes

## Rules that must always hold
1. A cell with too few employers, or one dominant employer, is never published.
2. Branches of the same company count as one employer, and punctuating its name differently never
   changes the public tables.
3. What's left of a published total, once its published parts are subtracted, has enough employers and no
   dominant one. That goes on down through hidden subtotals, along either axis and then the other.
4. No blank can be worked out by adding and subtracting any number of published totals. So no published
   total has exactly one hidden part, and no hidden total has all its parts published. Even a reader who
   knows which blanks have no jobs, or no wages, can't work out a sensitive figure above 0 of that kind.
5. Every visible number is the exact total of the reports.
6. A cell hidden in one table is hidden in all of them, and the public tables never say why.
7. Every blank has a private explanation.
8. No adding and subtracting of totals leaves only cells that one company has to itself. Nor can that
   company, which knows those cells, work out a sensitive cell that would expose someone else. This
   needn't hold against a reader who knows which blanks are 0.
9. With `--protection`, no sensitive cell's margin in the final tables is below the percent. The option
   only adds blanks, and rules 1 to 8 hold with those too.
10. Every range in ranges.csv contains the true figure, and is exactly what README.md's steps give.
11. `--combined` tells a reader nothing new. It changes no other file, and only a published total has rows
    in combined.csv. Each figure there is the exact total of the reports in the parts that it stands for,
    which a reader could get by subtracting. The summary counts just those rows.

## Other rules
- Nothing links a subsidiary to its owner, so the office has to give them the same name or id. The ids
  7 and 007 are two employers.
- A cell with no reports is common knowledge, so it's never hidden to protect another cell. A reports
  file with only a header is published, as tables of zeros.
- SPEC.md's "simple subtraction" means rules 3, 4 and 8. Subtracting from one total, in another order
  than rule 3's, can still give a sum of blanks that one company dominates.
- A cell's jobs and wages are hidden together, even if only one of them is sensitive.
- In a company's name, an i matches with or without its dot. Signs such as ™ and ² aren't letters or digits,
  nor are the apostrophes that Unicode calls letters, such as ʼ, and an accent on a sign doesn't count.
  Codes and establishments match exactly, apart from spaces around them.
- A report of no jobs and no wages makes no employer, so a cell that has only those is hidden.
- In rule 8, a company has a cell to itself if the cell has no parts, and nobody else reports any jobs
  or wages there. If nobody does at all, it has to be the only one that reported. A sensitive cell
  would expose someone else if the other companies' reports in it break rule 1 by themselves.
- Covers are chosen for remainders, then lone blanks, then chains, then rule 8, and then for a reader who
  knows which blanks are 0, in jobs and then in wages. The first two go through the totals from the end of
  the tables to the start, by industry before region. In rule 8, leaks of two cells go before longer ones.
  With `--protection`, covers for narrow ranges come next, and then those for any chains that they make.
- To widen ranges, all the cells that would be published are held back, and then let out from the
  largest to the smallest, by jobs and then wages, and a total before its parts. One stays hidden only
  if it would leave a margin too small. Several small cells are preferred to one large one.
- An explanation describes the tables as they stood when its cell was chosen. A total that it names,
  or more of that total's parts, may have been hidden afterward. A narrow_range gives the range that
  the sensitive cell has without the option. If the cover is needed for several, it names one.
- A cover's size counts its own jobs, and those of the smallest cells that it would force to be
  hidden next. Ties go to the smaller cell, and then to the later one in the tables.
- A remainder is covered by the smallest cell that's enough alone, counting who employs its people, or else
  by several small ones. So 100 jobs at a lone employer are covered by a cell of 100,000, even where two
  cells of 15 would do.
- The order of the reports never changes the public tables. Rows and columns follow the order of the
  hierarchy files, with each total before its parts.
- Wages are printed with two decimal places. Signs, separators and exponents are refused in the input,
  and so are reports whose grand total doesn't fit in 63 bits of jobs or cents.
- A code or a name that a spreadsheet would run as a formula is written with a ' before it.
