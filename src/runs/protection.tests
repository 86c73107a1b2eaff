// Whole runs with --protection.
import server/scenarios { CommandResult, read_file }
import /src/samples { Input, four_industries, nothing_sensitive, one_mill, three_counties }
import ./tool { publish, with_input, written }

fn summary(cells: Str, ranges: Str) -> CommandResult {
  CommandResult { stdout: "{cells} hidden to protect those\nranges: {ranges}\n" }
}

test "margins that are already enough are only listed" with scenarios {
  with_input(three_counties(), () => {
    expect publish(folder: "plain").stdout
      == "12 cells with reports: 8 published, 1 sensitive, 3 hidden to protect those\n"
    expect publish("--protection 5") == summary(
      "12 cells with reports: 8 published, 1 sensitive, 3",
      "0 more hidden, narrowest margin 5%",
    )
    expect written("out/private/ranges.csv") == """
      industry,region,sensitive,jobs_low,jobs,jobs_high,wages_low,wages,wages_high,margin
      mills,ash,yes,950,1000,1300,950000.00,1000000.00,1300000.00,5
      mills,birch,no,0,300,350,0.00,300000.00,350000.00,16
      farms,ash,no,0,300,350,0.00,300000.00,350000.00,16
      farms,birch,no,0,50,350,0.00,50000.00,350000.00,100

      """
  })
}

test "a margin that's too small is widened" with scenarios {
  with_input(three_counties(), () => {
    expect publish("--protection 6") == summary(
      "12 cells with reports: 6 published, 1 sensitive, 5",
      "2 more hidden, narrowest margin 25%",
    )
    expect written("out/private/blanks.csv").lines().last()
      == `farms,cedar,200,200000.00,narrow_range,"A reader could have put the jobs of mills/ash between 950 and 1300, which is too narrow a range."`
  })
}

test "wages need a margin of their own" with scenarios {
  with_input(four_industries(), () => {
    expect publish("--protection 50") == summary(
      "5 cells with reports: 2 published, 1 sensitive, 2",
      "1 more hidden, narrowest margin 79%",
    )
    expect written("out/private/blanks.csv").lines().last()
      == `shops,state,70,300.00,narrow_range,"A reader could have put the wages of mills/state between 0.00 and 1499.99, which is too narrow a range."`
  })
}

test "the overall total is hidden if nothing less will do" with scenarios {
  input = Input("all, mills,all farms,all", "state,", [
    "mills,state 100,100000.00",
    "farms,state 10,10000.00 + 10,10000.00 + 10,10000.00",
  ])
  with_input(input, () => {
    expect publish("--protection 31") == summary(
      "3 cells with reports: 0 published, 1 sensitive, 2",
      "1 more hidden, narrowest margin 100%",
    )
    expect written("out/private/ranges.csv").lines().get(1)
      == "all,state,no,0,130,,0.00,130000.00,,100"
  })
}

test "ranges are followed through hidden totals" with scenarios {
  input = Input(
    "all, goods,all mills,goods farms,goods services,all shops,services clinics,services",
    "state,",
    [
      "mills,state 900,900000.00",
      "farms,state 34,33333.34 + 33,33333.33 + 33,33333.33",
      "shops,state 58,56666.68 + 56,56666.66 + 56,56666.66",
      "clinics,state 1334,1333333.34 + 1333,1333333.33 + 1333,1333333.33",
    ],
  )
  with_input(input, () => {
    expect publish("--protection 0") == summary(
      "7 cells with reports: 3 published, 2 sensitive, 2",
      "0 more hidden, narrowest margin 90%",
    )
  })
}

test "with no sensitive cell, the narrowest margin is 100%" with scenarios {
  with_input(nothing_sensitive(), () => {
    expect publish("--protection 100") == summary(
      "3 cells with reports: 3 published, 0 sensitive, 0",
      "0 more hidden, narrowest margin 100%",
    )
    expect written("out/private/ranges.csv").lines().size == 1
  })
}

test "the protection is a whole number from 0 to 100" with scenarios {
  with_input(one_mill(), () => {
    result = publish("--protection {each("101", "-1", "1.5", "15%", "1e1", "ten", "")}")
    expect result.exit_code == 2 and result.stdout == "" and result.stderr.contains("protection")
    expect read_file("out/public/jobs.csv") is none
  })
}
