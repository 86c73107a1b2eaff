fn refusal(text: Str) -> Text {
  _ = parse(text) catch e { return "{e.line}: {e.message}" }
  "accepted"
}

test "each node is followed by its parts, whatever the order of the rows" {
  tree = parse("code,parent,name\nb1,b,Bread\nb,all,Baking\na,all,Art\nall,,All\nb2,b,Buns\n")
  expect tree.nodes.map(node => node.code) == ["all", "b", "b1", "b2", "a"]
  expect tree.nodes.map(node => node.parent else -1) == [-1, 0, 1, 1, 0]
  expect tree.nodes.map(node => node.has_parts) == [true, true, false, false, false]
  expect tree.find("b2") == 3 and tree.find("B2") is none and tree.find("") is none
}

test "a spreadsheet's export is read" {
  tree = parse("\u{feff}Name, Code ,note,Parent\r\n\"All, really\", 01 ,x,\r\n")
  expect tree.nodes == [Node { code: "01", name: "All, really", parent: none, has_parts: false }]
}

test "a file that isn't one tree is refused" {
  top = "code,parent,name\nall,,All\n"
  expect refusal(top + ",all,A") == "3: the code is blank"
  expect refusal(top + "a,all,A\na,all,B") == "4: the code \"a\" is listed twice"
  expect refusal(top + "a,b,A") == "3: the parent \"b\" isn't listed"
  expect refusal(top + "a,,A") == "3: only one code may have no parent, and \"all\" has none"
  expect refusal(top + "a,b,A\nb,a,B") == "3: the parents of \"a\" go round in a circle"
  expect refusal(top + "a,a,A") == "3: the parents of \"a\" go round in a circle"
  expect refusal("code,parent,name\n") == "1: one code, the overall total, has to have no parent"
}

test "malformed CSV is refused" {
  expect refusal("") == "1: there's no column named \"code\""
  expect refusal("code,name\nall,All") == "1: there's no column named \"parent\""
  expect refusal("code,parent,name\nall,,\"All") == "2: a quote isn't closed"
}
