// Whole runs that turn on which names are one company.
import server/scenarios
import /src/samples { Input, three_towns }
import ./tool { failure, publish, with_input }

// These three companies are alone in town a.
fn three_names(names: [Text]) -> Input { three_towns(names.map(name => "30@{name}").join(" + ")) }

test "punctuation and full-width letters don't split a company" with scenarios {
  input = three_names(
    each(["Acme Inc", "Acme Inc.", "Acme, Inc."], ["O'Neil Co", "O’Neil Co", "Ｏ'Neil Co"])
  )
  with_input(input, () => {
    expect publish().stdout
      == "4 cells with reports: 2 published, 1 sensitive, 1 hidden to protect those\n"
  })
}

test "another word or an accent still makes another company" with scenarios {
  with_input(three_names(["Acme", "Acme Inc.", "Acmé Inc."]), () => {
    expect publish().stdout
      == "4 cells with reports: 4 published, 0 sensitive, 0 hidden to protect those\n"
  })
}

test "a company with no letter or digit is refused" with scenarios {
  with_input(three_names(["Acme", "Bolt", "--"]), () => {
    expect publish()
      == failure(1, "reports.csv:4: the company is blank, apart from punctuation or symbols")
  })
}
