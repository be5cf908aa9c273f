import ./shapes { sample_job, sample_plan }

fn numbered(numbers: [Int]) -> Plan {
  var plan = Plan { ..sample_plan(), left_over: [], last_number: 12 }
  for index, number in numbers { plan.pockets[index].number = number }
  plan
}

test "a gap in an item's numbers starts another line" {
  expect report(sample_job(), numbered([2, 9, 10, 12])) == """
    Drawer 1: Knives & forks (3 items in 200 × 100 mm)
          2  1 × Knife (1 layer, 10 mm)
          9  1 × Knife (1 layer, 10 mm)
         10  1 × Scoop <8> (2 layers, 30 mm)
    Drawer 2: Side (1 item in 70 × 60 mm)
         12  1 × Scoop <8> (1 layer, 40 mm)
    Nothing is left over.

    """
}
