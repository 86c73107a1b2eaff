// Whole runs that turn on --min-employers and --max-share.
import server/scenarios { CommandResult, read_file }
import /src/samples { one_mill, three_towns }
import ./tool { cells_marked, publish, with_input }

fn check_all_published(options: Str = "") {
  expect publish(options) == CommandResult {
    stdout: "4 cells with reports: 4 published, 0 sensitive, 0 hidden to protect those\n",
  }
}

fn check_a_and_b_hidden(options: Str = "") {
  expect publish(options) == CommandResult {
    stdout: "4 cells with reports: 2 published, 1 sensitive, 1 hidden to protect those\n",
  }

  expect cells_marked("hidden") == "all/a all/b"
}

const acme_has_80_percent: Str = "80,8000.00@Acme + 10,1000.00@Bolt + 10,1000.00@Cog"

test "a share of exactly 80% is published" with scenarios {
  with_input(three_towns(acme_has_80_percent), () => check_all_published())
}

test "a share of 80% is hidden if the limit is 79%" with scenarios {
  with_input(three_towns(acme_has_80_percent), () => check_a_and_b_hidden("--max-share 79"))
}

test "a cent more than 80% of the wages is hidden, however even the jobs are" with scenarios {
  input = three_towns("10,8000.01@Acme + 10,1000.00@Bolt + 10,1000.00@Cog")
  with_input(input, () => check_a_and_b_hidden())
}

test "two employers are published if that's the minimum" with scenarios {
  input = three_towns("30,3000.00@Acme + 30,3000.00@Bolt")
  with_input(input, () => check_all_published("--min-employers 2"))
}

test "each threshold can be made stricter" with scenarios {
  with_input(one_mill(), () => {
    expect publish("--min-employers 7").stdout
      == "3 cells with reports: 0 published, 3 sensitive, 0 hidden to protect those\n"
    expect publish("--max-share 37", folder: "second").stdout
      == "3 cells with reports: 1 published, 2 sensitive, 0 hidden to protect those\n"
  })
}

test "a threshold that would expose a lone employer is refused" with scenarios {
  with_input(one_mill(), () => {
    expect publish(each("--min-employers 1", "--max-share 100")).exit_code == 2
    expect read_file("out/public/jobs.csv") is none
  })
}
