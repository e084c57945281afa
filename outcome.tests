test "the text names each page that was affected, and each harmed task once" {
  cell = Cell { bank: 1, row: 2, column: 3 }
  outcome = Outcome {
    cell,
    severity: :uncorrectable,
    diagnosis: :line(cell.whole_column()),
    retired: [5, 4],
    moved: [Move { page: 10, from: 4, to: 20 }],
    reloaded: [Move { page: 11, from: 5, to: 21 }],
    waiting: [12],
    at_risk: [13],
    lost: [Loss { page: 14, owners: [9, 2] }, Loss { page: 15, owners: [2, 7] }],
  }

  expect "{outcome}" == """
    uncorrectable error at bank 1, row 2, column 3: column 3 of bank 1 is failing
      moved page 10 from frame 4 to frame 20
      reloaded page 11 from frame 5 to frame 21
      page 12 is waiting to be reloaded
      page 13 is still at risk
      lost page 14
      lost page 15
      retired frames: 4, 5
      harmed tasks: 2, 7, 9
    """
}
