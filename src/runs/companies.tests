// Whole runs that turn on which names are one company.
import server/scenarios
import /src/samples { Input }
import ./tool { failure, publish, with_input }

// One industry. These three companies are alone in town a, and towns b and c are safe.
fn three_names(names: [Text]) -> Input {
  in_a = names.map(name => "30@{name}").join(" + ")
  Input("all,", "state, a,state b,state c,state", ["all,a {in_a}", "all,b 60", "all,c 150"])
}

test "punctuation and full-width letters don't split a company" with scenarios {
  input = three_names(
    each(["Acme Inc", "Acme Inc.", "Acme, Inc."], ["O'Neil Co", "O’Neil Co", "Ｏ'Neil Co"])
  )
  with_input(input, () => {
    expect publish().stdout
      == "4 cells with reports: 2 published, 1 sensitive, 1 hidden to protect those\n"
  })
}

test "another word or an accent still makes another company" with scenarios {
  with_input(three_names(["Acme", "Acme Inc.", "Acmé Inc."]), () => {
    expect publish().stdout
      == "4 cells with reports: 4 published, 0 sensitive, 0 hidden to protect those\n"
  })
}

test "a company with no letter or digit is refused" with scenarios {
  with_input(three_names(["Acme", "Bolt", "--"]), () => {
    expect publish()
      == failure(1, "reports.csv:4: the company is blank, apart from punctuation or symbols")
  })
}
