// Whole runs that turn on --min-employers and --max-share.
import server/scenarios { read_file }
import /src/samples { one_mill }
import ./tool { publish, with_input }

test "each threshold can be made stricter" with scenarios {
  with_input(one_mill(), () => {
    expect publish("--min-employers 7").stdout
      == "3 cells with reports: 0 published, 3 sensitive, 0 hidden to protect those\n"
    expect publish("--max-share 37", folder: "second").stdout
      == "3 cells with reports: 1 published, 2 sensitive, 0 hidden to protect those\n"
  })
}

test "a threshold that would expose a lone employer is refused" with scenarios {
  with_input(one_mill(), () => {
    expect publish(each("--min-employers 1", "--max-share 100")).exit_code == 2
    expect read_file("out/public/jobs.csv") is none
  })
}
