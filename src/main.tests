// The command itself: what it writes and prints, and how it fails. runs/ has the other whole runs.
import server/scenarios {
  CommandResult, check_all_or_nothing, check_concurrent, read_file, run_command, write_file,
}
import ./runs/tool { command, failure, publish, with_input, written }
import ./samples { Input, one_mill, three_towns }

// The text of the four files that every run writes.
fn release_files() -> List<Text?> {
  names = ["public/jobs", "public/wages", "public/cells", "private/blanks"]
  names.map(name => read_file("out/{name}.csv"))
}

test "a run writes three public tables and the private list" with scenarios {
  with_input(one_mill(), () => {
    expect publish() == CommandResult {
      stdout: "3 cells with reports: 1 published, 1 sensitive, 1 hidden to protect those\n",
    }

    expect written("out/public/jobs.csv")
      == "industry,industry_name,ash\nall,All,80\nfarms,Farms,\nmills,Mills,\n"
    expect written("out/public/wages.csv")
      == "industry,industry_name,ash\nall,All,80.00\nfarms,Farms,\nmills,Mills,\n"
    expect written("out/public/cells.csv") == """
      industry,industry_name,industry_parent,region,region_name,region_parent,jobs,wages,status
      all,All,,ash,Ash,,80,80.00,published
      farms,Farms,all,ash,Ash,,,,hidden
      mills,Mills,all,ash,Ash,,,,hidden

      """
    expect written("out/private/blanks.csv").lines().size == 3
    expect read_file("out/private/ranges.csv") is none
    expect read_file("out/public/combined.csv") is none
  })
}

test "a mistake in the input is located, and nothing is written" with scenarios {
  with_input(one_mill(), () => {
    write_file("reports.csv", samples.reports_file(["A,farms,ash,1,1", "B,banks,ash,1,1"]))
    expect publish() == failure(1, "reports.csv:3: the industry \"banks\" isn't listed")
    expect run_command(command().replace("regions.csv", "none.csv"))
      == failure(2, "none.csv: no such file or folder")
    expect read_file("out/public/jobs.csv") is none
  })
}

test "a report under a region that has parts is refused, and nothing is written" with scenarios {
  input = Input("all,", "state, a,state b,state c,state", [
    "all,state 30,3000.00@Acme",
    "all,b 20,2000.00 + 20,2000.00 + 20,2000.00",
    "all,c 50,5000.00 + 50,5000.00 + 50,5000.00",
  ])
  with_input(input, () => {
    expect publish() == failure(
      1,
      "reports.csv:2: the region \"state\" has parts, so the report has to name one of them",
    )
    expect release_files().all(text => text is none)
  })
}

test "a report may be under the overall totals, if they have no parts" with scenarios {
  with_input(Input("all,", "state,", ["all,state 30,3000.00@Acme"]), () => {
    expect publish() == CommandResult {
      stdout: "1 cell with reports: 0 published, 1 sensitive, 0 hidden to protect those\n",
    }
  })
}

test "an earlier release is never replaced" with scenarios {
  (input, stricter) = each(
    (one_mill(), "--min-employers 7"),
    (three_towns("80,8000.00@Acme + 10,1000.00@Bolt + 10,1000.00@Cog"), "--max-share 79"),
  )
  with_input(input, () => {
    expect publish().exit_code == 0
    first = release_files()
    expect publish(stricter) == failure(3, "out: it already exists")
    expect release_files() == first
  })
}

test "whatever fails, there's a whole release or none" with scenarios {
  set_time_limit(120s)
  with_input(one_mill(), () => {
    check_all_or_nothing(command(each("", "--protection 100", "--combined")))
  })
}

test "two runs at once don't mix their tables" with scenarios {
  with_input(one_mill(), () => {
    check_concurrent(command(), command("--min-employers 7"), busy: ["busy"])
  })
}

test "the summary has plain digits" with scenarios {
  nested = "0, " + List.filled_by(31, n => "{n + 1},{n}").join(" ")
  with_input(Input(nested, nested, ["31,31 10,1000 + 10,1000 + 10,1000"]), () => {
    expect publish().stdout
      == "1024 cells with reports: 1024 published, 0 sensitive, 0 hidden to protect those\n"
  })
}

test "a damaged file is refused or read, and never crashes the program" (
  position: u16,
  new_byte: u8?,
) with scenarios {
  with_input(one_mill(), () => {
    name = each("industries.csv", "regions.csv", "reports.csv")
    var bytes = written(name).into_bytes()
    at = Int(position) % bytes.size
    if new_byte is some(byte) { bytes[at] = byte } else { bytes.truncate(at) }
    write_file(name, bytes)
    exit_code = publish().exit_code
    if bytes.utf8() is none { expect exit_code == 2 } else { expect exit_code <= 1 }
    expect (read_file("out/public/jobs.csv") is not none) == (exit_code == 0)
  })
}
