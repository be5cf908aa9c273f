import ./samples { sample_job, sample_plan }

fn numbered(numbers: [Int]) -> Plan {
  var plan = Plan { ..sample_plan(), left_over: [], last_number: 12 }
  for index, number in numbers { plan.pockets[index].number = number }
  plan
}

test "a gap in an item's numbers starts another line" {
  expect report(sample_job(), Kept {}, numbered([2, 9, 10, 12])) == """
    Drawer 1: Knives & forks (3 items in 200 × 100 mm)
          2  1 × Knife (1 layer, 10 mm)
          9  1 × Knife (1 layer, 10 mm)
         10  1 × Scoop <8> (2 layers, 30 mm)
    Drawer 2: Side (1 item in 70 × 60 mm)
         12  1 × Scoop <8> (1 layer, 40 mm)
    Nothing is left over.

    """
}

test "a new or plugged pocket starts another line, and a plugged one isn't counted" {
  var plan = sample_plan()
  plan.pockets[0].status = :kept
  plan.pockets[2].status = :plugged
  kept = Kept { is_from_record: true, dropped: ["Old", "Deep"] }
  expect report(sample_job(), kept, plan) == """
    Drawer 1: Knives & forks (2 items in 200 × 100 mm)
          1  1 × Knife (1 layer, 10 mm)
          2  1 × Knife (1 layer, 10 mm): new
          3  1 × Scoop <8> (2 layers, 30 mm): plugged
    Drawer 2: Side (1 item in 70 × 60 mm)
          4  1 × Scoop <8> (1 layer, 40 mm): new
    Dropped: Old
    Dropped: Deep
    Left over:
      3 × Scoop <8>: no room left

    """
}
