# Publishable Employment Tables

Totals employer reports by industry and region. It hides each cell that would expose a business, and
enough other cells that subtraction can't reveal it. It writes the public tables, and a private
explanation for every blank.

    stet build -o tmp/employment-tables
    tmp/employment-tables example/reports.csv --industries example/industries.csv \
      --regions example/regions.csv --out tmp/release

Acme Paper's three branches are the only mills in Ash, so tmp/release/public/jobs.csv begins:

    industry,industry_name,state,ash,birch,cedar
    all,All industries,632,217,148,267
    goods,Goods,416,120,81,215
    farms,Farms,142,,,82
    mills,Mills,274,,,133

## Input
All three files are UTF-8 CSV with a header. Columns may come in any order, and others are ignored.

- **Industries** and **regions** have `code,parent,name`. One code, the overall total, has no parent.
- **Reports** have `establishment,company,industry,region,jobs,wages`. Each establishment reports
  once, under an industry and a region that have no parts. Jobs are whole, and wages have up to two
  decimal places. Branches need the same `company`, so an id is safer there than a name.

## Output
`--out` names a new folder. **Publish only public/.**

| File | Has |
|-|-|
| public/jobs.csv, public/wages.csv | a row for each industry and a column for each region |
| public/cells.csv | a row for each cell that has reports, with its names, its parents and both figures |
| private/blanks.csv | each hidden cell's true figures, and why it's hidden. Only its owner can read it |

The exit code is 1 for a mistake in a file, 2 for a wrong option or a file that can't be read, and 3
if the folder can't be made, as when it already exists. If only the closing summary can't be printed,
it's 101, or 141 for a closed pipe, and the folder is complete.

## What's hidden
| Reason | When |
|-|-|
| too_few_employers | Fewer than 3 companies report jobs, or wages (`--min-employers N`). |
| dominant_employer | One company has more than 80% of the jobs, or of the wages (`--max-share PERCENT`). |
| exposed_remainder | A published total, less its published parts, would break one of those two rules. |
| lone_blank | Another cell would be the only blank among a total and its parts. |
| chain_of_sums | Another blank could be worked out from several totals together. |
| exposed_company | Several totals together would leave only cells that one company has to itself. |
| inside_knowledge | A company could work out another's sensitive cell from the cells that it has to itself. |

The last five prefer cells with few jobs, though they don't search for the least that could be
hidden. A reader can still narrow a blank to a range, and several totals together may give a sum of
blanks that one company dominates. NOTES.md has examples. Each run stands alone, so don't publish two
from the same reports with different thresholds or groupings.

300,000 reports in 2,000 industries and 80 counties take about a second. Five million in 3,000
counties take about 45 seconds and 4 GB. Put a long list of codes under subtotals: if a total has
40,000 direct parts, and half of them are needed as covers, it takes about 10 seconds by itself.

## What's proved, and what's tested
These are proved for any reports, from the point where they've been read to the text of the three
public tables. The numbers are those of the rules in NOTES.md.

1. No visible cell has too few employers or a dominant one, with a company's branches counted
   together. A cell with no reports is published as 0. Matching up the spellings of a company's name
   is only tested.
2. No published total has exactly one hidden part, by industry or by region, and no hidden total has
   all its parts published.
3. The hidden parts of a published total have enough employers between them, and no dominant one. So
   does whatever is left after also subtracting the published cells below those parts, down one axis
   and then the other.
4. No adding and subtracting of totals gives a blank by itself, or a multiple of it. The proof leaves
   out multiples of 2,147,483,647, the prime that the search works with. That the search has covered
   every blank is checked on each run, and if it hadn't, the run would stop before writing anything.
5. Every visible number is the exact total of the reports in that cell, digit for digit. That jobs and
   wages aren't swapped throughout is only tested.
6. Each table, read as CSV, has its headings, its figures, in cells.csv a status, and nothing else. A
   figure is empty exactly when its cell is hidden, so the tables agree, and none says why.
7. No cell is hidden without a reason, and each reason is true when its cell is chosen:
   - A count of employers, or a dominant company and its share, is right and breaks a threshold.
   - An exposed_remainder is inside a published total, whose remainder on that axis had that risk.
   - A lone_blank is in the sum that it names, where the cell that it protects was the only blank.
   - Of the last three reasons, it's only proved that the cell that they protect is a blank. For an
     exposed_company or an inside_knowledge, that's checked on each run.

It isn't proved that a run finishes. These are only tested:
- **Rule 8, on the cells that a company has to itself.** On random surveys, a model tries each company
  with its own algebra.
- **The choice of covers, and the text of blanks.csv.** On random surveys, a slow model chooses the
  covers again and has to give the same rows, word for word. For the last three reasons it checks
  instead that the danger was real, that each cover is needed for it, and that cells smaller than the
  largest cover wouldn't have done.
- **Reading the files and options, and saving each table under its name.** Another model checks the
  rules against the files of a whole run. Its surveys mix up spellings and the order of the codes, and
  some are built around a chain of sums.
- **A real size.** test/large.py checks rules 1 to 6 on 300,000 reports, rule 8 for pairs of blanks,
  that each blank is listed, and that the covers stay within 5% of what they take today.
- **Crashes and simultaneous runs,** in simulation. The folder appears whole or not at all.
