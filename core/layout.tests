expect spread("", []) == Written { text: "", positions: [] }
expect spread("007", ungrouped(3)) == Written { text: "007", positions: [0, 1, 2] }
expect spread("123", ["(", ") ", "-"]) == Written { text: "(1) 2-3", positions: [1, 4, 6] }

test "positions count bytes" { expect spread("12", ["", "–"]).positions == [0, 4] }
