"""Runs the built program, $PROGRAM, in the current folder, and reads what it wrote."""
import csv
import functools
import os
import pathlib
import resource
import subprocess


def place_of(row):
    return row["industry"], row["region"]


def is_marked_sensitive(blank):
    return blank["reason"] in ["too_few_employers", "dominant_employer"]


class Release:
    """The folder that a run wrote."""

    def __init__(self, folder):
        self.folder = pathlib.Path(folder)

    def rows(self, name):
        with open(self.folder / name, newline="") as file:
            return list(csv.DictReader(file))

    def lines(self, name):
        with open(self.folder / name) as file:
            return set(file)

    def files(self):
        """The bytes of each file, by its name in the folder."""
        return {f"{path.relative_to(self.folder)}": path.read_bytes() for path in self.folder.glob("*/*")}

    @functools.cached_property
    def blanks(self):
        """Each hidden cell's row of blanks.csv, in order."""
        rows = self.rows("private/blanks.csv")
        by_place = {place_of(row): row for row in rows}
        assert len(by_place) == len(rows), "a blank is listed twice"
        return by_place

    def jobs_by_cover(self):
        """The jobs in each cover: a cell that's hidden, though it's safe by itself."""
        return [int(blank["jobs"]) for blank in self.blanks.values() if not is_marked_sensitive(blank)]


def write(name, header, rows):
    with open(name, "w", newline="") as file:
        csv.writer(file).writerows([header.split(","), *rows])


def run(out, survey, *options, seconds=30):
    """Each report pays 100 for each job."""
    write("industries.csv", "code,parent,name", [(*pair, "x") for pair in survey.industries.items()])
    write("regions.csv", "code,parent,name", [(*pair, "x") for pair in survey.regions.items()])
    write("reports.csv", "establishment,company,industry,region,jobs,wages",
          [(n, *report, 100 * report[3]) for n, report in enumerate(survey.reports)])
    subprocess.run([os.environ["PROGRAM"], "reports.csv", "--industries", "industries.csv",
                    "--regions", "regions.csv", "--out", out, *options], check=True, timeout=seconds)
    return Release(out)


def run_sparse(out, survey):
    """Runs a survey where nearly every cell is a blank, and checks the time and memory that it takes.

    Each takes seconds by itself, and the limit allows for a busy machine. A run's memory counts the
    calling script's, so hold little there.
    """
    release = run(out, survey, seconds=60)
    megabytes = resource.getrusage(resource.RUSAGE_CHILDREN).ru_maxrss // 1024
    assert megabytes <= 600, megabytes
    return release
