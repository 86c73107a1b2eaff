// Whole runs that turn on the choice of covers.
import server/scenarios { CommandResult }
import /src/samples { Input }
import ./tool { cells_marked, publish, with_input, written }

test "one town that's enough is hidden, and not sixteen with more of the same company"
    with scenarios {
  towns = List.filled_by(20, n => "t{n}")
  var cells: List<Text> = ["all,a 1000,100000@Acme", "all,b 100,10000 + 100,10000 + 100,10000"]
  for town in towns {
    cells.push("all,{town} 195,19500@Acme + 22,2200 + 22,2200 + 21,2100")
  }

  input = Input("all,", "state, a,state b,state {towns.join(",state ")},state", cells)
  with_input(input, () => {
    expect publish().stdout
      == "23 cells with reports: 21 published, 1 sensitive, 1 hidden to protect those\n"
    expect written("out/private/blanks.csv").contains("all,b,300,30000.00,exposed_remainder")
  })
}

test "two lone employers in opposite corners leave only the state's totals" with scenarios {
  input = Input("all, mills,all farms,all", "state, ash,state birch,state", [
    "mills,ash 28,2800.00@Acme",
    "farms,birch 31,3100.00@Bolt",
    "mills,birch 7,700.00 + 7,700.00 + 7,700.00",
    "farms,ash 9,900.00 + 9,900.00 + 9,900.00",
  ])
  with_input(input, () => {
    expect publish() == CommandResult {
      stdout: "9 cells with reports: 3 published, 2 sensitive, 4 hidden to protect those\n",
    }

    expect cells_marked("published") == "all/state mills/state farms/state"
  })
}

// Three blocks of blanks are linked by c/v, which Acme dominates, and by a/y and b/u. Those two
// have these figures. If they're 0, then so is a + b - w - x, and c + d - y - z is c/v.
fn linked_blocks(idle: Str) -> Input {
  blocks = "a,w a,x b,w b,x c,y c,z d,y d,z e,u e,v f,u f,v".words()
  Input(
    "all, a,all b,all c,all d,all e,all f,all",
    "state, u,state v,state w,state x,state y,state z,state",
    blocks.map(cell => "{cell} 500,50000 + 500,50000")
      + ["a,y {idle} + {idle}", "b,u {idle} + {idle}", "c,v 90,9000 + 5,500 + 5,500"],
  )
}

test "a blank of 0 is no cover, for jobs or for wages" with scenarios {
  with_input(linked_blocks(each("0,0", "0,500", "5,0")), () => {
    expect publish().stdout
      == "28 cells with reports: 11 published, 15 sensitive, 2 hidden to protect those\n"
    covers = written("out/private/blanks.csv").lines().filter(row => row.contains("chain_of_sums"))
    expect covers.size == 2 and covers.all(row => row.contains("c/v could have been worked out"))

    expect publish("--protection {each(0, 100)}", folder: "protected").exit_code == 0
    expect covers.all(row => written("protected/private/blanks.csv").contains(row))
  })
}
