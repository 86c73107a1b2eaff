# Reviews

## 2027-01-08, at 9be58c2
One bug, of speed. No wrong figure or panic was found.

### Bug: a small survey in nested regions takes from 2 to over 20 minutes
The input is an ordinary sample: one report for each company, spread over 960 industries and 3,000
counties. Make it with this script, as in `python3 survey.py 10000 40 75`, and run with default options.

    import random, sys
    def tree(file, top, fans):
        rows, level = [f"{top},,x"], [top]
        for fan in fans:
            level = [f"{code}.{n}" for code in level for n in range(fan)]
            rows += [f"{code},{code.rsplit('.', 1)[0]},x" for code in level]
        print("code,parent,name", *rows, sep="\n", file=open(file, "w"))
        return level
    count, *fans = map(int, sys.argv[1:])
    trades, towns = tree("industries.csv", "i", [20, 4, 3, 2, 2]), tree("regions.csv", "r", fans)
    random.seed(1)
    with open("reports.csv", "w") as out:
        print("establishment,company,industry,region,jobs,wages", file=out)
        for n in range(count):
            jobs = random.randint(1, 50)
            print(n, n, random.choice(trades), random.choice(towns), jobs, 9000 * jobs, sep=",", file=out)

| Reports | Counties in one list (`3000`) | In 40 states (`40 75`) | In five levels (`4 2 5 5 15`) |
|-|-|-|-|
| 3,000 | | | **136 s** |
| 10,000 | 1.2 s | **130 s** | **stopped after 20 minutes** |
| 30,000 | 1.4 s | 28 s | **stopped after 20 minutes, at 9 GB** |
| 100,000 | 3.5 s | 10 s | **148 s** |
| 300,000 | | | 36 s |

Each is one run, with up to four at once on four cores. A stopped run had printed nothing.

The right answer is the tables, in seconds. README.md gives about 25 seconds for 300,000 reports in 3,000
counties with `--protection`, and 45 for five million. It also advises putting a long list of codes under
subtotals for speed, which here is 100 to over 1,000 times slower. It isn't only evenly spread reports:
30,000 with branches, in uneven industries and 38,000 uneven towns in five levels, were stopped after 4 minutes.

### For the owner to decide
Each of these was seen. They're stated limits or fair choices, but could hurt an employer or a reader.

The first three use flat lists of industries (a to d) and regions (w to z), and this *base*: two separate
employers of 500 jobs in each of a/w, a/x, b/w, b/x, c/y, c/z, d/y and d/z. Wages are 100 a job unless
given. A letter by itself is that row's or column's published total.

1. **Reports of nothing can give a sensitive cell away exactly, even at `--protection 100`.** Extend the
   base to e/u, e/v, f/u and f/v. Add two companies with no jobs or wages to a/y, and two more to b/u. In
   c/v, Acme has 90 jobs and two others have 5 each. Then a + b - w - x is 0, so a/y and b/u are both 0,
   and c + d - y - z is c/v's 100 jobs. The summary says "narrowest margin 100%". A similar survey without
   the option left a dominated cell whose own range was 100 to 100. Both were built by hand: no random
   survey gave a sensitive figure above 0 such a range. Should a blank of 0 count as cover?
2. **Anyone can get one company's exact jobs, if others beside it report only wages.** Add Acme to the
   base, with 40 jobs in a/y and 60 in b/z, and in each of those another company with no jobs and 500 of
   wages. At `--protection 15`, a + b - w - x is Acme's 100 jobs. Without those two reports, rule 8 prevents it.
3. **A company can get a rival's exact total from cells that they share.** Add Acme to the base as in 2,
   and Bolt with 17 jobs in a/y and 30 in b/z. At `--protection 15` the same sum is 147, so Bolt knows that
   Acme has 100. Nobody dominates that sum, so NOTES.md doesn't name this case: it has too few employers.
4. **A curly apostrophe or a full-width letter makes another employer.** Three branches alone in a cell,
   as `O'Neil Co`, `O’Neil Co` and `Ｏ'Neil Co`, are published.
5. **Some damaged files are published with no warning,** since they're still valid CSV. With its last 6
   bytes cut off, example/reports.csv has a wage of 1 for 157740. A company `"Joe`, with a `Pipes 12"` two
   lines later, turns three reports into one, and two are left out of every total.
6. **A hidden total has no row in combined.csv,** though the ticket asks for one wherever there are hidden
   parts. That's NOTES.md's open question. This review agrees with the program: the row would give it away.

### What else was tried
- 37,000 random small surveys against a checker written for this review, with exact fractions. They had
  uneven trees, ties, zeros, huge figures, and varied thresholds and protection. It checked rules 1, 2 and
  4 to 11, rule 3 for direct parts, and that `--combined` and the reports' order change no table or range.
- A byte-order mark, CRLF, bare CR, UTF-16, a file given twice over, a pipe, links, the program's own output
  as input, totals of 2^63 - 1, and wrong or extreme options.
- An output folder that exists or has no parent, two runs at once, and a kill while saving and then a rerun.
- 300,000 reports with large chains in up to 30,000 regions, and `--protection` up to 100: 2 to 52 seconds.

### What's called proved
Each item in README.md was read against its claims. Item 7 began by calling every reason true, which is
proved for four of the eight, and now says so. The list now ends with the gaps in 1 to 3 above. The other
items match their claims, and some were reworded to be plainer.

## 2027-01-08, a second review, at a4ecc3b
Two more bugs: one of memory, and one of needless blanks. No wrong figure was found. The code hasn't changed
since the review above, so its bug is still open.

### Bug 1: a post office in every town makes a 10 MB survey run out of memory
There are 10 industries, and the towns are in one list. One company is alone in the first industry, with a
branch in every town. Each town has ten other employers. Make it with this script, as in
`python3 towns.py 10000 Post`, and run with default options. **Watch the memory at the larger sizes.**

    import random, sys
    towns, name = int(sys.argv[1]), sys.argv[2]
    for file, size in ("industries.csv", 10), ("regions.csv", towns):
        rows = [f"{n},all,x" for n in range(size)]
        print("code,parent,name", "all,,x", *rows, sep="\n", file=open(file, "w"))
    random.seed(1)
    with open("reports.csv", "w") as out:
        print("establishment,company,industry,region,jobs,wages", file=out)
        for n in range(11 * towns):
            company, trade = (n, random.randint(1, 9)) if n % 11 else (name.format(n), 0)
            jobs = random.randint(1, 50)
            print(n, company, trade, n // 11, jobs, 9000 * jobs, sep=",", file=out)

| Towns | Reports | One company (`Post`) | A company for each office (`'Post{}'`) |
|-|-|-|-|
| 3,000 | 33,000 | 0.9 s, 0.3 GB | 0.1 s, 0.02 GB |
| 10,000 | 110,000 | 8.6 s, **3.7 GB** | 0.4 s, 0.07 GB |
| 20,000 | 220,000 | **stopped at 12 GB** | 1.0 s, 0.12 GB |
| 30,000 | 330,000 | **stopped at 12 GB, after 5 s** | 1.8 s, 0.18 GB |

Each is one run, by itself. Four other seeds took 3.2 to 3.7 GB at 10,000 towns. Memory grows as the square
of the towns, so 30,000 would need about 33 GB. A similar survey of that size, left to run beside other
jobs with 23 GB in all, died of signal 9 with no message.

The right answer is the tables, in a few hundred MB. README.md gives 4 GB for five million reports, and
warns only that a list of 40,000 codes may take 10 seconds. The same survey of 10,000 towns takes 0.07 GB
if the post offices are in the last industry. Putting 30,000 towns under 50 states helps too, at 0.7 GB,
though nesting is what brings on the bug in the review above.

### Bug 2: a company's other branches get 16 cells hidden, where NOTES.md says one
There's one industry, and a state with 22 towns. Wages are 100 a job, and the options are the defaults.

| Town | Reports | Jobs |
|-|-|-|
| a | Acme alone | 1,000 |
| b | three other employers, with 100 each | 300 |
| 20 more | in each, Acme with 195, and three other employers with 22, 22 and 21 | 260 each |

The right answer is to hide a and b. NOTES.md says that a remainder is covered by the smallest cell that's
large enough alone, and only failing that by several small ones. With b, Acme has 1,000 of 1,300 jobs, or
77%. No other town is enough alone, since Acme would have 1,195 of 1,260.

The program publishes b, and hides **16 of the other towns, with 4,160 jobs,** as exposed_remainder. If Acme
has just half of each of those towns, it hides three. If those branches are another company's, one is enough.

### For the owner to decide
Each of these was seen, and none is in the review above. Wages are 100 a job in the cases built by hand.

1. **The choice of cover gives a large employer away, to within a few percent.** The cover is the smallest
   cell that brings its share down to 80%, so it has about 80% of the hidden sum, which combined.csv prints.
   - Take one industry, with Acme alone in a town with 1,000 jobs, and towns of three even employers with
     100, 200, 240, 255, 260, 400 and 900. Acme's town and the 255 are hidden. At `--protection 15`,
     ranges.csv says 0 to 1,255, with a margin of 25%. But a reader who knows that Acme is alone there can
     try each split of the 1,255, and only 996 to 1,004 give the same table.
   - In 80 random surveys of 20 industries and 80 counties, one large plant made a cell sensitive. At
     `--protection 15`, a guess of 80% of the smaller hidden sum in its row or column was within 5% of the
     plant's jobs in 48 of them. README.md doesn't warn of this. Should the covers be harder to predict?
2. **On ordinary data, the real margin is often below the one that's printed.** README.md warns that several
   totals may narrow a range further. In 3,000 random flat tables, of 5 to 12 codes each way and with no
   reports of 0, 267 left a sensitive cell's jobs less than the 15% that was asked for. In 39 it was less on
   both sides. The worst was 428 jobs, listed as 313 to 494, which the public tables put at 419 to 433.
3. **A rival can read a company's jobs off a published cell.** Acme has 7,000, Bolt 2,999 and Cog 1. The
   10,000 is published even at `--protection 100`, so Bolt, knowing that Cog is tiny, gets Acme's almost
   exactly. Should there be a limit on the two largest together?
4. **A revised release gives away a late report.** A cell is published as 50, and then as 67 once one more
   company has reported its 17 jobs. README.md warns only against two runs from the *same* reports.
5. **Two of NOTES.md's choices are costly.** Three branches alone in a cell, as `Acme Inc`, `Acme Inc.` and
   `Acme, Inc.`, are published with no warning. And a lone employer of 100 jobs gets a city of 100,000
   hidden, while two towns of 15 that would have covered it are published.

### What else was tried
- 3,000 to 30,000 reports with six patterns of ownership, such as four companies to an industry or one
  with 40% of the reports: under a second each. 300,000 reports with `--min-employers` up to 50,
  `--max-share 30`, a huge employer or up to 60,000 regions: 1 to 24 seconds.
- The exact range of each sensitive cell's jobs in those 3,000 tables, by maximum flow. Each was inside
  the one in ranges.csv, and none was a single number.
- 307,000 pairs of spellings of a company, over Unicode's cases, composed forms, spaces and control
  characters. All but 153 matched. Those looked at had rare marks, such as the old Greek iota subscript.
- Codes that look like headings, numbers or formulas, or that hold commas, quotes and line breaks.
- Output folders with long or non-UTF-8 names, other umasks, and a write that fails partway, which left nothing.
- One report under 300 levels of both industries and regions also died of signal 9. No office has
  such a tree, so it isn't counted as a bug.
