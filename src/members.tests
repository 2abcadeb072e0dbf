fn expect_order(labels: [Text]) {
  members = labels.map(label => Member { model: "A", label })
  expect in_order(members) == members and in_order(members.reversed()) == members
}

test "labels are ordered by their four numbers in turn" {
  expect_order([
    "r0i1p1f1", "r1i1p1f2", "r1i1p1f10", "r1i1p2f1", "r1i2p1f1", "r2i1p1f1", "r10i1p1f1",
  ])
}

test "a number may have leading zeros, or be of any size" {
  expect_order(["r01i1p1f1", "r1i1p1f1", "r01i1p1f2", "r002i1p1f1", "r10i1p1f1"])
  expect_order(["r{"9".repeat(30)}i1p1f1", "r1{"0".repeat(30)}i1p1f1", "a"])
}

test "other labels follow, in text order" {
  expect_order([
    "r99i1p1f1",
    "R1i1p1f1",
    "r-1i1p1f1",
    "r10i1p1",
    "r1i1f1p1",
    "r1i1p1",
    "r1i1p1f",
    "r1i1p1f1a",
    "ri1p1f1",
    "s1960-r1i1p1f1",
  ])
}

test "a model's members stay together" {
  members = [
    Member { model: "A", label: "other" },
    Member { model: "A-2", label: "r2i1p1f1" },
    Member { model: "B", label: "r1i1p1f1" },
  ]

  expect in_order(members.reversed()) == members
}
