# Publishable Employment Tables

Totals employer reports by industry and region. It hides each cell that would expose a business, and
enough other cells that subtraction can't reveal it. It writes the public tables, and a private
explanation for every blank.

    stet build -o tmp/employment-tables
    tmp/employment-tables example/reports.csv --industries example/industries.csv \
      --regions example/regions.csv --out tmp/release

Acme Paper's three branches are the only mills in Ash, so tmp/release/public/jobs.csv begins:

    industry,industry_name,state,ash,birch,cedar
    all,All industries,632,217,148,267
    goods,Goods,416,120,81,215
    farms,Farms,142,,,82
    mills,Mills,274,,,133

## Input
All three files are UTF-8 CSV with a header. Columns may come in any order, and others are ignored.

- **Industries** and **regions** have `code,parent,name`. One code, the overall total, has no parent.
- **Reports** have `establishment,company,industry,region,jobs,wages`. Each establishment reports
  once, under an industry and a region that have no parts. Jobs are whole, and wages have up to two
  decimal places. Branches need the same `company`, so an id is safer there than a name.

## Output
`--out` names a new folder. **Publish only public/.**

| File | Has |
|-|-|
| public/jobs.csv, public/wages.csv | a row for each industry and a column for each region |
| public/cells.csv | a row for each cell that has reports, with its names, its parents and both figures |
| private/blanks.csv | each hidden cell's true figures, and why it's hidden. Only its owner can read it |

The exit code is 1 for a mistake in a file, 2 for a wrong option or a file that can't be read, and 3
if the folder can't be made, as when it already exists.

## What's hidden
| Reason | When |
|-|-|
| too_few_employers | Fewer than 3 companies report jobs, or wages (`--min-employers N`). |
| dominant_employer | One company has more than 80% of the jobs, or of the wages (`--max-share PERCENT`). |
| exposed_remainder | A published total, less its published parts, would break one of those two rules. |
| lone_blank | Another cell would be the only blank among a total and its parts. |
| chain_of_sums | Another blank could be worked out from several totals together. |

The last three prefer cells with few jobs, though they don't search for the least that could be
hidden. A reader can still narrow a blank to a range. Several totals together may also give a sum or
a difference of blanks, which tells more to an employer who knows its own figures. Each run stands
alone, so don't publish two from the same reports with different thresholds or groupings.

300,000 reports in 2,000 industries and 80 counties take about a second. Five million in 3,000
counties take about 30 seconds and 2.5 GB.

## What's proved, and what's tested
These are proved of the release that all the public tables are printed from, for any reports:
- Every visible number is the exact total of the reports in that cell.
- No visible cell has too few employers or a dominant one, with a company's branches counted
  together. Matching up the spellings of a company's name is only tested.
- No published total has exactly one hidden part, by industry or by region, and no hidden total has
  all its parts published.

It's also proved that the first two reasons hide only the cells that break those rules.

The rest is only tested: reading the files and printing them, that the tables agree on their blanks,
that each blank is explained, that remainders are safe, that no chain of totals reveals a blank, and
that small cells are preferred. Most of that is checked against a slow, separate model on random
surveys. Simulated crashes and simultaneous runs test that the folder appears whole or not at all.
