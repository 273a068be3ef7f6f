expect spread("", []) == Written { text: "", positions: [] }
expect spread("007", ["", "", ""]) == Written { text: "007", positions: [0, 1, 2] }
expect spread("123", ["(", ") ", "-"]) == Written { text: "(1) 2-3", positions: [1, 4, 6] }

test "positions count bytes" { expect spread("12", ["", "–"]).positions == [0, 4] }

test "a draft joins its parts, and leaves out the gap before an empty one" {
  draft = Draft().then("+", "44").then(" ", "20", ["(", "", ") "]).then(" x", "")
  expect draft.write().text == "+44 (20"
}
