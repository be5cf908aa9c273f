import ./shapes { at, rectangle }

const sample = """
  \{"drawers": [\{"name": "Top", "width": 300, "length": 200.5, "layers": [6.35, 10]}],
   "items": [\{"name": "Bar", "outline": "M0 0H90V20H0", "thickness": 8}]}
  """

fn refusal(from: Str, to: Str) -> Text {
  _ = read(sample.replace(from, to)) catch e { return e.reason }
  "accepted"
}

test "a job is read in micrometres, with its defaults" {
  bar = Item {
    name: "Bar",
    outline: rectangle(0, 0, 90, 20),
    balance: at(45, 10),
    thickness: 8000,
    quantity: 1,
  }

  expect read(sample) == Job {
    margins: Margins { clearance: 1000, wall: 6000, finger: 18_000 },
    drawers: [Drawer { name: "Top", width: 300_000, length: 200_500, layers: [6350, 10_000] }],
    items: [bar],
  }
}

test "a measured balance point replaces the centroid" {
  expect read(sample.replace("8}", `8, "balance": [20, 5]}`)).items[0].balance == at(20, 5)
  expect refusal("8}", `8, "balance": [91, 5]}`) == "Bar: the balance point is beyond the outline"
}

test "a mistake is refused, and its place is named" {
  expect refusal("H90V20H0", "H90") == "Bar: the outline has fewer than three corners"
  expect refusal("8}", "0}") == `"items[0].thickness": must be more than 0 and at most 10000`
  expect refusal("8}", `8, "quantity": -1}`) == `"items[0].quantity": must be 0 to 1000000`
  expect refusal("8}", `8, "quantiy": 2}`).ends_with("Did you mean quantity?")
  expect refusal("6.35, 10", "") == `"drawers[0].layers": needs at least one layer`
  expect refusal("6.35", "6.3501").ends_with("must have at most 3 digits after the point")
  expect refusal("Bar", each(`B\nar`, " ", `\uffff`)) == `"items[0].name": must be one line of text`
  expect refusal("8}", "8,}").contains("line 2")
}

fn disc(radius: Int, balance: Str) -> Text {
  arc = "A{radius} {radius} 0 0 1"
  "M0 0{arc} {2 * radius} 0{arc} 0 0" + `", "balance": ` + balance
}

test "a balance point may be on the rim of a disc" {
  expect refusal(`M0 0H90V20H0"`, disc(31, "[31, 31]")) == "accepted"
}

type Radius = Int where 1 <= it <= 4000

test "a balance point may be anywhere in a curved outline's box, but not beyond" (radius: Radius) {
  for corner in ["[0, -{radius}]", "[{2 * radius}, {radius}]"] {
    expect refusal(`M0 0H90V20H0"`, disc(radius, corner)) == "accepted"
  }

  for beyond in ["[-0.1, 0]", "[{2 * radius}.1, 0]", "[0, {radius}.1]", "[0, -{radius}.1]"] {
    expect refusal(`M0 0H90V20H0"`, disc(radius, beyond)).ends_with("beyond the outline")
  }
}
