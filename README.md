# Publishable Employment Tables

This command is for a labor statistics office that has promised employers that their figures will stay
confidential. It totals their reports of jobs and wages by industry and region, and writes tables for the
public, with a blank wherever a figure would expose a business. It also writes a private explanation for
every blank.

A *cell* is one industry in one region. It's *sensitive* if it has too few employers, or if one employer
has most of its jobs or wages. Hiding just that cell isn't enough, since a reader could subtract its
neighbors from their total. So the program also hides some cells that are safe by themselves, and each of
those is called a *cover*.

**The tables can't keep every secret. Read [Before you publish](#before-you-publish) first.**

## Try it
With `stet` installed, run these commands in this folder:

    stet build -o tmp/employment-tables
    tmp/employment-tables example/reports.csv --industries example/industries.csv \
      --regions example/regions.csv --out tmp/release

The second command makes the folder tmp/release, which mustn't exist yet, and prints:

    27 cells with reports: 23 published, 1 sensitive, 3 hidden to protect those

The table of jobs, tmp/release/public/jobs.csv, begins:

    industry,industry_name,state,ash,birch,cedar
    all,All industries,632,217,148,267
    goods,Goods,416,120,81,215
    farms,Farms,142,,,82
    mills,Mills,274,,,133

Acme Paper's three branches are the only mills in Ash, so that cell is sensitive. The other three blanks
are its covers. Without them, Ash's 120 jobs in goods, less its farms, would be Acme's own figure.

## Before you publish
**Publish only the folder public/.** The files in private/ hold the hidden figures and companies' names.

**Publish only one run from the same reports.** Each run stands alone. With other thresholds, protection
or groupings, it may show a cell that the first one hid.

**A reader may still learn a company's figures** in these ways, even with `--protection`, the option that
makes hidden figures harder to estimate:

- **A revised release can give away a late report.** If a cell is published as 50 jobs, and then as 67
  once one more company has reported, that company has 17.
- **A cover's size can hint at a large employer's figure.** The smallest cover that's enough leaves that
  employer with just under 80% of the two blanks together, and anyone can get their sum by subtracting.
  In 48 of 80 made-up surveys, a guess of 80% was within 5% of the truth.
- **Two large employers can all but read off each other's figures.** A cell where Acme has 7,000 jobs,
  Bolt has 2,999 and Cog has 1 is published as 10,000. Bolt only needs to know that Cog is tiny.
- **Several totals together can give the sum of a few blanks.** One company may have most of that sum.
  It may even have all of its jobs, if the others there report only wages. Or two companies may share it,
  so that each can subtract its own figure to get the other's. A made-up survey of 370,000 reports had 33
  such pairs of blanks where one company had from 81% to 96%.
- **Knowing which blanks are 0 can give more away.** If the totals show that two blanks add up to 0, then
  both are 0. That never lets a reader work out a single sensitive figure above 0 by adding and
  subtracting. But it may give anyone the sum of the cells that one company has to itself, or let that
  company work out a rival's cell from its own.
- **An estimate can be closer than the printed margin says.** [Margins](#ranges-and-margins) are worked
  out from one total at a time, and a reader may combine several, or know their own figures. In 267 of
  3,000 made-up tables, a sensitive cell's real margin was below the 15% that was asked for. At worst, 428
  jobs were listed as between 313 and 494, when the public tables put them between 419 and 433.

## Input
All three files are UTF-8 CSV with a header. Columns may come in any order, and others are ignored.

- **Industries** and **regions** have `code,parent,name`. One code, the overall total, has no parent.
- **Reports** have `establishment,company,industry,region,jobs,wages`. Each establishment reports
  once, under an industry and a region that have no parts. Jobs are whole, and wages have up to two
  decimal places. Branches need the same `company`, so an id is safer there than a name.

In `company`, only the letters, with their accents, and the digits count, whatever their case or width. So
`Acme Inc` and `ACME, Inc.` are one employer, and a name with no letter or digit is refused. That has its
limits: `Acme` and `Acme Inc` are two employers, and the ids `1-23` and `12-3` are one.

A file that's been cut short, or has stray quotes, may still be valid CSV, and is then read with no warning.

## Output
`--out` names a new folder, which gets these files:

| File | Has |
|-|-|
| public/jobs.csv, public/wages.csv | a row for each industry and a column for each region |
| public/cells.csv | a row for each cell that has reports, with its names, its parents and both figures |
| public/combined.csv | with `--combined`, what each published total's hidden parts come to together |
| private/blanks.csv | each hidden cell's true figures, and why it's hidden. Only the user who ran the command can read it |
| private/ranges.csv | with `--protection`, the same cells' ranges and margins in the final tables. It's just as private |

The exit code is 1 for a mistake in a file, 2 for a wrong option or a file that can't be read, and 3
if the folder can't be made, as when it already exists. If only the closing summary can't be printed,
it's 101, or 141 for a closed pipe, and the folder is complete.

## What's hidden
Each row of private/blanks.csv gives one of these reasons:

| Reason | When |
|-|-|
| too_few_employers | Fewer than 3 companies report jobs, or wages (`--min-employers N`). |
| dominant_employer | One company has more than 80% of the jobs, or of the wages (`--max-share PERCENT`). |
| exposed_remainder | A published total, less its published parts, would break one of those two rules. |
| lone_blank | Another cell would be the only blank among a total and its parts. |
| chain_of_sums | Another blank could be worked out from several totals together, or a sensitive one could by also knowing which blanks are 0. |
| exposed_company | Several totals together would leave only cells that one company has to itself. |
| inside_knowledge | A company could work out another's sensitive cell from the cells that it has to itself. |
| narrow_range | A reader could estimate a sensitive cell too closely (`--protection PERCENT`). |

The first two reasons make a cell sensitive, and the rest are for covers. The program prefers covers with
few jobs, though it doesn't search for the least that could be hidden.

## Ranges and margins
No figure is negative, so the published totals put every blank in a range, which may be narrow.
`--protection PERCENT`, from 0 to 100, hides more cells until every sensitive cell has at least that
margin. It only adds blanks, and may hide totals, even the overall one. With 0 it just lists the ranges.

Jobs and wages are each worked out from the public tables alone. A blank starts with a low of 0 and no
high, and any other cell is known. These steps are repeated for every total and its direct parts, by
industry and by region, until nothing narrows:
- The total is at least the sum of its parts' lows, and at most the sum of their highs.
- A part is at least the total's low less the other parts' highs, and at most the total's high less the
  other parts' lows.

A blank's *margin* is the largest whole percent, up to 100, by which its range reaches both below and
above its true figure, in both jobs and wages. So 1,000 in 950 to 1,300 has a margin of 5. A figure of 0
needs no room, and having no high is room enough above. In ranges.csv, a missing high is empty:

    industry,region,sensitive,jobs_low,jobs,jobs_high,wages_low,wages,wages_high,margin
    mills,ash,yes,950,1000,1300,950000.00,1000000.00,1300000.00,5

The summary gains a line, with the blanks that were added and the least margin of any sensitive cell:

    ranges: 2 more hidden, narrowest margin 25%

## Hidden parts together
`--combined` also writes public/combined.csv, with the "not shown separately" lines that make the tables
add up. It changes no other file. For the example above, it's:

    industry,region,by,hidden_parts,jobs,wages
    goods,ash,industry,2,120,1401455.00
    goods,birch,industry,2,81,907025.00
    farms,state,region,2,60,493560.00
    mills,state,region,2,141,1814920.00

Each row names a published total that has hidden direct parts, by industry or by region, and gives how
many there are and their sums. A part counts whatever it's hidden for, including `--protection`, and one
with no reports doesn't. Rows follow the order of cells.csv. A total with hidden parts both ways has two,
with industry first. If nothing is hidden, there's only the header.

**A total that's hidden itself has no row,** since adding its published parts would give it away.

The summary gains a last line, which counts the rows:

    combined: 2 by industry, 2 by region

## How long it takes
300,000 reports in 2,000 industries and 80 counties take a second or two. Five million in 3,000
counties take about a minute and 4 GB. Put a long list of codes under subtotals: if a total has
40,000 direct parts, and half of them are needed as covers, it takes about 10 seconds by itself.

A small survey isn't always quicker, since nearly all its cells are blanks that depend on each other. In 960
industries and 3,000 counties, both in five levels, 3,000 to 30,000 reports take from 1 to 15 seconds.

With `--protection 15`, 300,000 reports take about 3 seconds in 80 counties, and about 25 in 3,000.

## What's proved
`stet prove` proves the following for any reports and any options, from the point where the reports have
been read to the text of the public tables. It doesn't prove that a run finishes.

- No visible cell has too few employers or a dominant one, with a company's branches counted together.
  A cell with no reports is published as 0.
- The hidden parts of a published total have enough employers between them, and no dominant one. So
  does whatever is left after also subtracting the published cells inside those parts, all the way down
  by industry and then by region, or the other way round.
- Every visible number is the exact total of the reports in that cell, digit for digit.
- A cell hidden in one table is hidden in all of them, and none says why. They hold only headings,
  figures and, in cells.csv, the word "hidden" or "published".
- Every blank has a reason, and four of the eight reasons are true at the moment that the cell is hidden:
  - For too_few_employers and dominant_employer, the count, or the company and its share, is right and
    breaks a threshold.
  - For exposed_remainder, the cell is inside the total that it names, and what was left of that total
    broke a threshold.
  - For lone_blank, the cell is the total that it names or one of its parts, and the cell that it protects
    was the only blank among those.

These are also proved of `--protection`:
- Each blank of the run without it stays, for the same reason, and a protection of 0 adds none.
- Every range contains the true figure, and is exactly what the steps under "Ranges and margins" give.
  Each margin, and the narrowest, is exact.

These are also proved of combined.csv:
- A published total has one row if it has hidden parts by industry, and one if it has them by region.
  The rows are in order, and there are no others.
- Each row has the number of those parts, and the exact totals of their reports.
- Those reports have enough employers between them, and no dominant one.
- Each figure is a published total less its published parts, so it tells a reader nothing new.

## What's checked on each run
For these, the program tests its own answer, and it's proved that passing that test is enough. A run that
failed one would stop before writing anything.

- No adding and subtracting of totals gives a blank by itself, or a multiple of it (short of two billion
  times). So no published total has exactly one hidden part, by industry or by region, and no hidden total
  has all its parts published. The run finds a way to alter every blank at once that leaves all the totals
  right, and checks that against the tables.
- For jobs and for wages, no adding and subtracting of totals leaves just one sensitive figure above 0 and
  some blanks that are 0. That's checked in the same way.
- With `--protection`, no sensitive cell's margin is below the percent.

## What's only tested
`stet test --scripts` runs the tests. Many of them compare a run on a random survey with a *model*, which
is a slow, plain version of the rules that shares no code with the program.

- **The cells that a company has to itself give nothing away.** No adding and subtracting of totals leaves
  only those cells, or lets the company work out a rival's sensitive cell. A model tries each company with
  its own algebra.
- **The reasons chain_of_sums, exposed_company, inside_knowledge and narrow_range are true.** So the proofs
  don't rule out needless blanks. For the first three, a model checks that the danger was real, that each
  cover is needed for it, and that cells smaller than the largest cover wouldn't have done.
- **The other covers are the preferred ones, and the private files are written correctly.** Models choose
  those covers again, and check the rows of blanks.csv and ranges.csv word for word.
- **`--combined` changes no other file, and its line of the summary is right.** Random surveys are run with
  and without it.
- **The files and options are read correctly, and each table is saved under its name.** That includes
  matching up the spellings of a company's name, and not swapping jobs and wages throughout. A model checks
  the files of a whole run, on surveys that mix up the spellings and the order of the codes.
- **The folder appears whole or not at all,** despite simulated crashes and simultaneous runs.
- **The program copes with a real size.** The scripts in test/ check the files from 300,000 reports, with
  and without `--protection` and `--combined`, though they try a company's own cells only in pairs
  of blanks there. They also check the time and memory of small surveys in nested regions, and of a company
  with a branch in each of 30,000 towns. The covers may take at most 5% more than they do today.
  slow/shapes.py, which is run by hand, tries about a hundred such shapes.

## Finding your way around the code
NOTES.md numbers the rules that the comments refer to, and has the finer points of what a run does.

| Where | What's there |
|-|-|
| src/main.stet | This is the command, and the only module that reads or writes files. |
| src/grid.stet | It has the cells and the *sums*, each of which is a total with its parts. |
| src/suppression.stet | It chooses the blanks, by calling a module for each kind of cover. Start here. |
| src/release.stet | It holds all that the public may know, and the tables are written from that alone. |
| src/specs/, src/proofs/ | These have definitions that are only for claims, and the lemmas. |
| src/main.tests, src/runs/ | These test whole runs, on a simulated machine. |
| src/samples.tests, src/worlds.tests | These make the tests' surveys, by hand and at random. |
| src/model.tests, src/*_model.tests | These are the models. Like the specs, they have to stay apart from the code that they check. |
| test/, slow/ | These scripts run the built program. What they share is in test/support/. |
