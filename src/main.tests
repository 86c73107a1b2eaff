// These tests run the real main on a simulated machine.
import server/scenarios {
  CommandResult, check_all_or_nothing, check_concurrent, read_file, run_command, write_file,
}
import ./samples

const command: Str = "reports.csv --industries industries.csv --regions regions.csv --out out"

// Runs a test's commands on a machine that has one mill and five farms, all in Ash.
fn with_tool(scene: fn()) {
  scenarios.run(main, autostart: false, () => {
    write_file("industries.csv", "code,parent,name\nall,,All\nfarms,all,Farms\nmills,all,Mills\n")
    write_file("regions.csv", "code,parent,name\nash,,Ash\n")
    write_file(
      "reports.csv",
      samples.reports_file(
        samples.cell("farms", "ash", "50") + samples.cell("mills", "ash", "30@Acme")
      ),
    )
    scene()
  })
}

fn failure(exit_code: u8, message: Str) -> CommandResult {
  CommandResult { exit_code, stderr: "employment-tables: {message}\n" }
}

test "a run writes three public tables and the private list" with scenarios {
  with_tool(() => {
    expect run_command(command) == CommandResult {
      stdout: "3 cells with reports: 1 published, 1 sensitive, 1 hidden to protect those\n",
    }

    expect read_file("out/public/jobs.csv")
      == "industry,industry_name,ash\nall,All,80\nfarms,Farms,\nmills,Mills,\n"
    expect read_file("out/public/wages.csv")
      == "industry,industry_name,ash\nall,All,80.00\nfarms,Farms,\nmills,Mills,\n"
    expect read_file("out/public/cells.csv") == """
      industry,industry_name,industry_parent,region,region_name,region_parent,jobs,wages,status
      all,All,,ash,Ash,,80,80.00,published
      farms,Farms,all,ash,Ash,,,,hidden
      mills,Mills,all,ash,Ash,,,,hidden

      """
    expect read_file("out/private/blanks.csv")?.lines().size == 3
  })
}

test "each threshold can be made stricter" with scenarios {
  with_tool(() => {
    expect run_command("{command} --min-employers 7").stdout
      == "3 cells with reports: 0 published, 3 sensitive, 0 hidden to protect those\n"
    expect run_command("{command}2 --max-share 37").stdout
      == "3 cells with reports: 1 published, 2 sensitive, 0 hidden to protect those\n"
  })
}

test "a threshold that would expose a lone employer is refused" with scenarios {
  with_tool(() => {
    expect run_command("{command} {each("--min-employers 1", "--max-share 100")}").exit_code == 2
    expect read_file("out/public/jobs.csv") is none
  })
}

test "a mistake in the input is located, and nothing is written" with scenarios {
  with_tool(() => {
    write_file("reports.csv", samples.reports_file(["A,farms,ash,1,1", "B,banks,ash,1,1"]))
    expect run_command(command) == failure(1, "reports.csv:3: the industry \"banks\" isn't listed")
    expect run_command(command.replace("regions.csv", "none.csv"))
      == failure(2, "none.csv: no such file or folder")
    expect read_file("out/public/jobs.csv") is none
  })
}

test "an earlier release is never replaced" with scenarios {
  with_tool(() => {
    expect run_command(command).exit_code == 0
    first = read_file("out/public/jobs.csv")
    expect run_command("{command} --min-employers 7") == failure(3, "out: it already exists")
    expect read_file("out/public/jobs.csv") == first
  })
}

test "whatever fails, there's a whole release or none" with scenarios {
  with_tool(() => check_all_or_nothing(command))
}

test "two runs at once don't mix their tables" with scenarios {
  with_tool(() => check_concurrent(command, "{command} --min-employers 7", busy: ["busy"]))
}
