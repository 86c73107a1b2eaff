# Reviews

## 2027-01-08, at 9be58c2
One bug, of speed. No wrong figure or panic was found.

### Bug: a small survey in nested regions takes from 2 to over 20 minutes
The input is an ordinary sample: one report for each company, spread over 960 industries and 3,000
counties. Make it with this script, as in `python3 survey.py 10000 40 75`, and run with default options.

    import random, sys
    def tree(file, top, fans):
        rows, level = [f"{top},,x"], [top]
        for fan in fans:
            level = [f"{code}.{n}" for code in level for n in range(fan)]
            rows += [f"{code},{code.rsplit('.', 1)[0]},x" for code in level]
        print("code,parent,name", *rows, sep="\n", file=open(file, "w"))
        return level
    count, *fans = map(int, sys.argv[1:])
    trades, towns = tree("industries.csv", "i", [20, 4, 3, 2, 2]), tree("regions.csv", "r", fans)
    random.seed(1)
    with open("reports.csv", "w") as out:
        print("establishment,company,industry,region,jobs,wages", file=out)
        for n in range(count):
            jobs = random.randint(1, 50)
            print(n, n, random.choice(trades), random.choice(towns), jobs, 9000 * jobs, sep=",", file=out)

| Reports | Counties in one list (`3000`) | In 40 states (`40 75`) | In five levels (`4 2 5 5 15`) |
|-|-|-|-|
| 3,000 | | | **136 s** |
| 10,000 | 1.2 s | **130 s** | **stopped after 20 minutes** |
| 30,000 | 1.4 s | 28 s | **stopped after 20 minutes, at 9 GB** |
| 100,000 | 3.5 s | 10 s | **148 s** |
| 300,000 | | | 36 s |

Each is one run, with up to four at once on four cores. A stopped run had printed nothing.

The right answer is the tables, in seconds. README.md gives about 25 seconds for 300,000 reports in 3,000
counties with `--protection`, and 45 for five million. It also advises putting a long list of codes under
subtotals for speed, which here is 100 to over 1,000 times slower. It isn't only evenly spread reports:
30,000 with branches, in uneven industries and 38,000 uneven towns in five levels, were stopped after 4 minutes.

### For the owner to decide
Each of these was seen. They're stated limits or fair choices, but could hurt an employer or a reader.

The first three use flat lists of industries (a to d) and regions (w to z), and this *base*: two separate
employers of 500 jobs in each of a/w, a/x, b/w, b/x, c/y, c/z, d/y and d/z. Wages are 100 a job unless
given. A letter by itself is that row's or column's published total.

1. **Reports of nothing can give a sensitive cell away exactly, even at `--protection 100`.** Extend the
   base to e/u, e/v, f/u and f/v. Add two companies with no jobs or wages to a/y, and two more to b/u. In
   c/v, Acme has 90 jobs and two others have 5 each. Then a + b - w - x is 0, so a/y and b/u are both 0,
   and c + d - y - z is c/v's 100 jobs. The summary says "narrowest margin 100%". A similar survey without
   the option left a dominated cell whose own range was 100 to 100. Both were built by hand: no random
   survey gave a sensitive figure above 0 such a range. Should a blank of 0 count as cover?
2. **Anyone can get one company's exact jobs, if others beside it report only wages.** Add Acme to the
   base, with 40 jobs in a/y and 60 in b/z, and in each of those another company with no jobs and 500 of
   wages. At `--protection 15`, a + b - w - x is Acme's 100 jobs. Without those two reports, rule 8 prevents it.
3. **A company can get a rival's exact total from cells that they share.** Add Acme to the base as in 2,
   and Bolt with 17 jobs in a/y and 30 in b/z. At `--protection 15` the same sum is 147, so Bolt knows that
   Acme has 100. Nobody dominates that sum, so NOTES.md doesn't name this case: it has too few employers.
4. **A curly apostrophe or a full-width letter makes another employer.** Three branches alone in a cell,
   as `O'Neil Co`, `O’Neil Co` and `Ｏ'Neil Co`, are published.
5. **Some damaged files are published with no warning,** since they're still valid CSV. With its last 6
   bytes cut off, example/reports.csv has a wage of 1 for 157740. A company `"Joe`, with a `Pipes 12"` two
   lines later, turns three reports into one, and two are left out of every total.
6. **A hidden total has no row in combined.csv,** though the ticket asks for one wherever there are hidden
   parts. That's NOTES.md's open question. This review agrees with the program: the row would give it away.

### What else was tried
- 37,000 random small surveys against a checker written for this review, with exact fractions. They had
  uneven trees, ties, zeros, huge figures, and varied thresholds and protection. It checked rules 1, 2 and
  4 to 11, rule 3 for direct parts, and that `--combined` and the reports' order change no table or range.
- A byte-order mark, CRLF, bare CR, UTF-16, a file given twice over, a pipe, links, the program's own output
  as input, totals of 2^63 - 1, and wrong or extreme options.
- An output folder that exists or has no parent, two runs at once, and a kill while saving and then a rerun.
- 300,000 reports with large chains in up to 30,000 regions, and `--protection` up to 100: 2 to 52 seconds.

### What's called proved
Each item in README.md was read against its claims. Item 7 began by calling every reason true, which is
proved for four of the eight, and now says so. The list now ends with the gaps in 1 to 3 above. The other
items match their claims, and some were reworded to be plainer.
