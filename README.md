# Publishable Employment Tables

Totals employer reports by industry and region. It hides each cell that would expose a business, and
enough other cells that subtraction can't reveal it. It writes the public tables, and a private
explanation for every blank.

    stet build -o tmp/employment-tables
    tmp/employment-tables example/reports.csv --industries example/industries.csv \
      --regions example/regions.csv --out tmp/release

Acme Paper's three branches are the only mills in Ash, so tmp/release/public/jobs.csv begins:

    industry,industry_name,state,ash,birch,cedar
    all,All industries,632,217,148,267
    goods,Goods,416,120,81,215
    farms,Farms,142,,,82
    mills,Mills,274,,,133

## Input
All three files are UTF-8 CSV with a header. Columns may come in any order, and others are ignored.

- **Industries** and **regions** have `code,parent,name`. One code, the overall total, has no parent.
- **Reports** have `establishment,company,industry,region,jobs,wages`. Each establishment reports
  once, under an industry and a region that have no parts. Jobs are whole, and wages have up to two
  decimal places. Branches need the same `company`, so an id is safer there than a name.

In `company`, only the letters, with their accents, and the digits count, whatever their case or width. So
`Acme Inc` and `ACME, Inc.` are one employer, and a name with no letter or digit is refused. That has its
limits: `Acme` and `Acme Inc` are two employers, and the ids `1-23` and `12-3` are one.

A file that's been cut short, or has stray quotes, may still be valid CSV, and is then read with no warning.

## Output
`--out` names a new folder. **Publish only public/.**

| File | Has |
|-|-|
| public/jobs.csv, public/wages.csv | a row for each industry and a column for each region |
| public/cells.csv | a row for each cell that has reports, with its names, its parents and both figures |
| public/combined.csv | with `--combined`, what each published total's hidden parts come to together |
| private/blanks.csv | each hidden cell's true figures, and why it's hidden. Only its owner can read it |
| private/ranges.csv | with `--protection`, the same cells' ranges and margins in the final tables. It's just as private |

The exit code is 1 for a mistake in a file, 2 for a wrong option or a file that can't be read, and 3
if the folder can't be made, as when it already exists. If only the closing summary can't be printed,
it's 101, or 141 for a closed pipe, and the folder is complete.

## What's hidden
| Reason | When |
|-|-|
| too_few_employers | Fewer than 3 companies report jobs, or wages (`--min-employers N`). |
| dominant_employer | One company has more than 80% of the jobs, or of the wages (`--max-share PERCENT`). |
| exposed_remainder | A published total, less its published parts, would break one of those two rules. |
| lone_blank | Another cell would be the only blank among a total and its parts. |
| chain_of_sums | Another blank could be worked out from several totals together, or a sensitive one could by also knowing which blanks are 0. |
| exposed_company | Several totals together would leave only cells that one company has to itself. |
| inside_knowledge | A company could work out another's sensitive cell from the cells that it has to itself. |
| narrow_range | A reader could estimate a sensitive cell too closely (`--protection PERCENT`). |

The first two make a cell *sensitive*. The rest prefer cells with few jobs, though they don't search
for the least that could be hidden. Several totals together may still give a sum of blanks that one
company dominates, as NOTES.md describes. Each run stands alone, so don't publish two from the same
reports with different thresholds, protection or groupings.

300,000 reports in 2,000 industries and 80 counties take a second or two. Five million in 3,000
counties take about 45 seconds and 4 GB. Put a long list of codes under subtotals: if a total has
40,000 direct parts, and half of them are needed as covers, it takes about 10 seconds by itself.

A small survey isn't always quicker, since nearly all its cells are blanks that depend on each other. In 960
industries and 3,000 counties, both in five levels, 3,000 to 30,000 reports take from 1 to 15 seconds.

## Ranges and margins
No figure is negative, so the published totals put every blank in a range, which may be narrow.
`--protection PERCENT`, from 0 to 100, hides more cells until every sensitive cell has at least that
margin. It only adds blanks, and may hide totals, even the overall one. With 0 it just lists the ranges.

Jobs and wages are each worked out from the public tables alone. A blank starts with a low of 0 and no
high, and any other cell is known. These steps are repeated for every total and its direct parts, by
industry and by region, until nothing narrows:
- The total is at least the sum of its parts' lows, and at most the sum of their highs.
- A part is at least the total's low less the other parts' highs, and at most the total's high less the
  other parts' lows.

A blank's *margin* is the largest whole percent, up to 100, by which its range reaches both below and
above its true figure, in both jobs and wages. So 1,000 in 950 to 1,300 has a margin of 5. A figure of 0
needs no room, and having no high is room enough above. In ranges.csv, a missing high is empty:

    industry,region,sensitive,jobs_low,jobs,jobs_high,wages_low,wages,wages_high,margin
    mills,ash,yes,950,1000,1300,950000.00,1000000.00,1300000.00,5

The summary gains a line, with the blanks that were added and the least margin of any sensitive cell:

    ranges: 2 more hidden, narrowest margin 25%

**A reader who combines several totals at once, or knows their own figures, may narrow a range
further.**

At 15%, 300,000 reports take about 3 seconds in 80 counties, and about 25 in 3,000.

## Hidden parts together
`--combined` also writes public/combined.csv, with the "not shown separately" lines that make the tables
add up. It changes no other file. For the example above, it's:

    industry,region,by,hidden_parts,jobs,wages
    goods,ash,industry,2,120,1401455.00
    goods,birch,industry,2,81,907025.00
    farms,state,region,2,60,493560.00
    mills,state,region,2,141,1814920.00

Each row names a published total that has hidden direct parts, by industry or by region, and gives how
many there are and their sums. A part counts whatever it's hidden for, including `--protection`, and one
with no reports doesn't. Rows follow the order of cells.csv. A total with hidden parts both ways has two,
with industry first. If nothing is hidden, there's only the header.

**A total that's hidden itself has no row,** since adding its published parts would give it away.

The summary gains a last line, which counts the rows:

    combined: 2 by industry, 2 by region

## What's proved, and what's tested
These are proved for any reports, from the point where they've been read to the text of the public
tables. Where something is *checked on each run*, a run
that failed the check would stop before writing anything.

1. No visible cell has too few employers or a dominant one, with a company's branches counted
   together. A cell with no reports is published as 0. Matching up the spellings of a company's name
   is only tested.
2. No published total has exactly one hidden part, by industry or by region, and no hidden total has
   all its parts published.
3. The hidden parts of a published total have enough employers between them, and no dominant one. So
   does whatever is left after also subtracting the published cells inside those parts, all the way down
   by industry and then by region, or the other way round.
4. No adding and subtracting of totals gives a blank by itself, or a multiple of it (short of two billion
   times). That's checked on each run, by a way to alter every blank at once that leaves all the sums
   right. The check is proved to be enough.
5. Every visible number is the exact total of the reports in that cell, digit for digit. That jobs and
   wages aren't swapped throughout is only tested.
6. A cell hidden in one table is hidden in all of them, and none says why. They hold only headings,
   figures and, in cells.csv, the word "hidden" or "published".
7. Every blank has a reason. These reasons are proved true at the moment that the cell is hidden:
   - too_few_employers and dominant_employer: the count, or the company and its share, is right and
     breaks a threshold.
   - exposed_remainder: the cell is inside the total that it names, and what was left of that total
     broke a threshold.
   - lone_blank: the cell is in the sum that it names, where the cell that it protects was the only blank.

   **That the other four reasons are true is only tested,** so the proofs don't rule out needless blanks.

This is proved in the same way as item 4, with a check on each run. For jobs and for wages, no adding and
subtracting of totals leaves just one sensitive figure above 0 and some blanks that are 0.

With `--protection`, all of that holds too, and so do these:
- Each blank of the run without it stays, for the same reason, and 0 adds none.
- Every range contains the true figure, and is exactly what the steps under "Ranges and margins" give.
  Each margin, and the narrowest, is exact. Writing them out is only tested.
- No sensitive cell's margin is below the percent. That's checked on each run.

With `--combined`, these are proved of combined.csv:
- A published total has one row if it has hidden parts by industry, and one if it has them by region.
  The rows are in order, and there are no others.
- Each row has the number of those parts, and the exact totals of their reports.
- Those reports have enough employers between them, and no dominant one.
- Each figure is a published total less its published parts, so it tells a reader nothing new.

**A reader may still learn a company's figures,** even with `--protection`.
- **A cover's size can hint at a large employer's figure.** The smallest cover that's enough leaves that
  employer with just under 80% of the hidden sum, so a guess of 80% is often within 5%.
- **A revised release can give away a late report.** It's the difference between the two releases.
- Several totals together can give the sum of a few blanks. One company may have most or even all of
  the jobs in it, or two may share it and so learn each other's.
- Knowing which blanks are 0 may give away such a sum too, or help a company to work out a rival's cell.
- If a published cell has two large employers and a tiny third, each can all but read off the other's figures.
- A margin may be well below the one that's printed, for a reader who combines several totals.

It isn't proved that a run finishes. These are only tested:
- **Rule 8, on the cells that a company has to itself.** On random surveys, a model tries each company
  with its own algebra.
- **The choice of covers, and the text of blanks.csv.** On random surveys, a slow model chooses the
  covers again and has to give the same rows, word for word. For chains and rule 8 it checks
  instead that the danger was real, that each cover is needed for it, and that cells smaller than the
  largest cover wouldn't have done.
- **The covers for narrow ranges, and the text of ranges.csv.** On random surveys and percents, another
  slow model has to choose the same covers, find their explanations true, and give the same ranges.csv.
- **That `--combined` changes no other file, and its line of the summary.** Random surveys are run with and
  without it, and a slow model has to give the same table and line.
- **Reading the files and options, and saving each table under its name.** Another model checks the
  rules against the files of a whole run. Its surveys mix up spellings and the order of the codes, and
  some are built around a chain of sums.
- **A real size.** test/large.py checks rules 1 to 6 on 300,000 reports, rule 8 for pairs of blanks,
  that each blank is listed, and that the covers stay within 5% of what they take today.
  test/large_protected.py does the same at 15%, and works out every range again.
  test/large_combined.py checks rule 11 on that run. test/large_sparse.py checks the time, memory
  and covers of small surveys in nested regions, and of a company with a branch in each of 30,000 towns.
  slow/shapes.py, which is run by hand, tries about a hundred such shapes.
- **Crashes and simultaneous runs,** in simulation. The folder appears whole or not at all.
