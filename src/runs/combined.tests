// Whole runs with --combined.
import server/scenarios { CommandResult }
import /src/samples { Input, four_industries, nothing_sensitive, three_counties }
import ./tool { publish, with_input, written }

// Runs the command with --combined, and checks the lines that it prints and the rows of the table.
fn check_combined(printed: [Text], rows: [Text], option: Str = "") {
  expect publish("--combined {option}")
    == CommandResult { stdout: printed.map(line => "{line}\n").join("") }
  expect written("out/public/combined.csv")
    == "industry,region,by,hidden_parts,jobs,wages\n" + rows.map(row => "{row}\n").join("")
}

test "hidden parts are combined by industry and by region" with scenarios {
  input = Input(
    "all, goods,all farms,goods mills,goods services,all cafes,services shops,services",
    "state, ash,state birch,state cedar,state",
    [
      "mills,ash 85,1113500",
      "farms,ash 14,113400 + 9,74115 + 12,100440",
      "farms,birch 8,64800 + 11,90585 + 6,50220",
      "farms,cedar 31,251100 + 24,197640 + 27,225990",
      "mills,birch 19,235600 + 22,275770 + 15,190050",
      "mills,cedar 44,545600 + 38,476330 + 51,646170",
      "cafes,ash 7,37100 + 9,48915 + 5,27850",
      "cafes,birch 6,31800 + 4,21740 + 8,44560",
      "shops,ash 25,172500 + 18,126630 + 33,236610",
      "shops,birch 12,82800 + 21,147735 + 16,114720",
      "shops,cedar 17,117300 + 13,91455 + 22,157740",
    ],
  )
  with_input(input, () => {
    cells = "27 cells with reports: 23 published, 1 sensitive, 3 hidden to protect those"
    expect publish(folder: "plain") == CommandResult { stdout: "{cells}\n" }
    check_combined(
      [cells, "combined: 2 by industry, 2 by region"],
      [
        "goods,ash,industry,2,120,1401455.00",
        "goods,birch,industry,2,81,907025.00",
        "farms,state,region,2,60,493560.00",
        "mills,state,region,2,141,1814920.00",
      ],
    )
  })
}

test "the parts that --protection hides are combined too" with scenarios {
  with_input(three_counties(), () => {
    check_combined(
      [
        "12 cells with reports: 6 published, 1 sensitive, 5 hidden to protect those",
        "ranges: 2 more hidden, narrowest margin 25%",
        "combined: 3 by industry, 2 by region",
      ],
      [
        "all,ash,industry,2,1300,1300000.00",
        "all,birch,industry,2,350,350000.00",
        "all,cedar,industry,2,600,600000.00",
        "mills,state,region,3,1700,1700000.00",
        "farms,state,region,3,550,550000.00",
      ],
      option: "--protection 6",
    )
  })
}

test "published parts aren't combined" with scenarios {
  with_input(four_industries(), () => {
    check_combined(
      [
        "5 cells with reports: 3 published, 1 sensitive, 1 hidden to protect those",
        "combined: 1 by industry, 0 by region",
      ],
      ["all,state,industry,2,160,1499.99"],
    )
  })
}

test "a part with no reports isn't counted as hidden" with scenarios {
  input = Input(
    "all,",
    "state, north,state ash,north birch,north cedar,north dune,north "
      + "south,state elm,south fir,south",
    [
      "all,ash 40,40000.00",
      "all,birch 10,10000.00 + 10,10000.00 + 10,10000.00",
      "all,cedar 100,100000.00 + 100,100000.00 + 100,100000.00",
      "all,elm 20,20000.00",
      "all,fir 20,20000.00 + 20,20000.00 + 20,20000.00",
    ],
  )
  with_input(input, () => {
    check_combined(
      [
        "8 cells with reports: 4 published, 2 sensitive, 2 hidden to protect those",
        "combined: 0 by industry, 2 by region",
      ],
      ["all,north,region,2,70,70000.00", "all,south,region,2,80,80000.00"],
    )
  })
}

test "with nothing hidden, combined.csv has only its header" with scenarios {
  with_input(nothing_sensitive(), () => {
    check_combined(
      [
        "3 cells with reports: 3 published, 0 sensitive, 0 hidden to protect those",
        "combined: 0 by industry, 0 by region",
      ],
      [],
    )
  })
}

// A row for goods would be the one mill's own figures. One for services, which is hidden only as a
// cover, would give the mill's figures when it's subtracted from the row for all.
test "a hidden total's parts aren't combined, since that would give it away" with scenarios {
  input = Input("all, goods,all mills,goods services,all cafes,services shops,services", "state,", [
    "mills,state 100,100",
    "cafes,state 5,5 + 5,5 + 5,5",
    "shops,state 6,6 + 6,6 + 6,6",
  ])
  with_input(input, () => {
    check_combined(
      [
        "6 cells with reports: 1 published, 2 sensitive, 3 hidden to protect those",
        "combined: 1 by industry, 0 by region",
      ],
      ["all,state,industry,2,133,133.00"],
    )
  })
}
