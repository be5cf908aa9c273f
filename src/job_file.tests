import ./shapes { at, line, rectangle }

const sample = """
  \{"drawers": [\{"name": "Top", "width": 300, "length": 200.5, "layers": [6.35, 10]}],
   "items": [\{"name": "Bar", "outline": "M0 0H90V20H0", "thickness": 8}]}
  """

fn refusal(from: Str, to: Str) -> Text {
  _ = read(sample.replace(from, to)) catch e { return e.reason }
  "accepted"
}

test "a job is read in micrometres, with its defaults" {
  bar = Item {
    name: "Bar",
    outline: rectangle(0, 0, 90, 20),
    balance: at(45, 10),
    thickness: 8000,
    quantity: 1,
  }

  expect read(sample) == Job {
    margins: Margins { clearance: 1000, wall: 6000, finger: 18_000 },
    drawers: [Drawer { name: "Top", width: 300_000, length: 200_500, layers: [6350, 10_000] }],
    items: [bar],
  }
}

test "a measured balance point replaces the centroid" {
  expect read(sample.replace("8}", `8, "balance": [20, 5]}`)).items[0].balance == at(20, 5)
  expect refusal("8}", `8, "balance": [91, 5]}`) == "Bar: the balance point is beyond the outline"
}

test "a mistake is refused, and its place is named" {
  expect refusal("H90V20H0", "H90") == "Bar: the outline has fewer than three corners"
  expect refusal("8}", "0}") == `"items[0].thickness": must be more than 0 and at most 10000`
  expect refusal("8}", `8, "quantity": -1}`) == `"items[0].quantity": must be 0 to 1000000`
  expect refusal("8}", `8, "quantiy": 2}`).ends_with("Did you mean quantity?")
  expect refusal("6.35, 10", "") == `"drawers[0].layers": needs at least one layer`
  expect refusal("6.35", "6.3501").ends_with("must have at most 3 digits after the point")
  expect refusal("Bar", each(`B\nar`, " ", `\uffff`)) == `"items[0].name": must be one line of text`
  expect refusal("8}", "8,}").contains("line 2")
}

fn with_corner(value: Str) -> Text { `200.5, "corner": ` + value }

test "a corner's radius goes from 0 to half the shorter side" {
  for (value, corner) in [("0", 0), ("0.001", 1), (`"6"`, 6000), ("100.25", 100_250)] {
    expect read(sample.replace("200.5", with_corner(value))).drawers[0].corner == corner
  }
}

test "a radius over half the shorter side is refused with its drawer's name" {
  too_round = "Top: the corner's radius is over half the shorter side"
  expect refusal("200.5", with_corner(each("100.251", "10001", "9e15"))) == too_round
  expect refusal("300", `0.003, "corner": 0.002`) == too_round
}

test "a radius that isn't a length is refused" {
  value = each("-0.001", "6.0001", "null", `"round"`, "true", "[6]", "1e30")
  expect refusal("200.5", with_corner(value)).starts_with(`"drawers[0].corner": `)
}

fn disc(radius: Int, balance: Str) -> Text {
  arc = "A{radius} {radius} 0 0 1"
  "M0 0{arc} {2 * radius} 0{arc} 0 0" + `", "balance": ` + balance
}

test "a balance point may be on the rim of a disc" {
  expect refusal(`M0 0H90V20H0"`, disc(31, "[31, 31]")) == "accepted"
}

type Radius = Int where 1 <= it <= 4000

test "a balance point may be anywhere in a curved outline's box, but not beyond" (radius: Radius) {
  for corner in ["[0, -{radius}]", "[{2 * radius}, {radius}]"] {
    expect refusal(`M0 0H90V20H0"`, disc(radius, corner)) == "accepted"
  }

  for beyond in ["[-0.1, 0]", "[{2 * radius}.1, 0]", "[0, {radius}.1]", "[0, -{radius}.1]"] {
    expect refusal(`M0 0H90V20H0"`, disc(radius, beyond)).ends_with("beyond the outline")
  }
}

const no_safe_place = "Bar: the sharp edge leaves no safe place for a notch"

fn with_sharp(path: Str) -> Text { `8, "sharp": "` + path + `"}` }

test "an item's sharp edges are read in its outline's coordinates" {
  expect read(sample.replace("8}", with_sharp("M90 20H40M0 0V5"))).items[0].sharp
    == [line(90, 20, 40, 20), line(0, 0, 0, 5)]
}

test "a bad sharp edge is refused with its item and its cause" {
  expect refusal("8}", with_sharp("")) == "Bar: the sharp edge must begin with M"
  expect refusal("8}", with_sharp("M0 0X")) == "Bar: the sharp edge has an unknown command, X"
  expect refusal("8}", with_sharp("M0 0")) == "Bar: the sharp edge draws no line"
  expect refusal("8}", with_sharp("M0 0H9M40 10h9"))
    == "Bar: the sharp edge strays more than 2 mm from the outline at 40,10"
  expect refusal("8}", with_sharp("M0 0H90V20H0Z")) == no_safe_place
}

test "a gap in a sharp edge is a safe place only if a fingertip has 5 mm on each side" {
  // A fingertip that's 14 mm from a corner, and 9 mm out, is 10.7 mm along from it.
  expect refusal("8}", with_sharp("M51.6 0H90V20H0V0H30")) == "accepted"
  expect refusal("8}", with_sharp("M51.2 0H90V20H0V0H30")) == no_safe_place
}

test "a sharp edge may be 2 mm from the outline, on either side" {
  expect refusal("8}", with_sharp(each("M9 18H80", "M0 22H90", "M0 20H92"))) == "accepted"
  for path in ["M9 17.95H80", "M0 22.05H90", "M0 20H92.05", "M0 20Q45 24.1 90 20"] {
    expect refusal("8}", with_sharp(path)).contains("strays")
  }
}

test "a curved sharp edge may be 2 mm from a curved outline" (radius: Radius) {
  set_time_limit(120s)
  rim = radius + 4  // so that the half disc is over 4 mm across
  for (away, strays) in [(2.0, false), (-2.0, false), (2.1, true), (-2.1, true)] {
    edge = F64(rim) + away
    fields = "M0 -{rim}A{rim} {rim} 0 0 1 0 {rim}"
      + `", "sharp": "`
      + "M{edge} 0A{edge} {edge} 0 0 1 0 {edge}"
    reason = refusal("M0 0H90V20H0", fields)
    verdict = if rim <= 9 { no_safe_place } else { "accepted" }  // A small one fits in its notch.
    expect if strays { reason.contains("strays") } else { reason == verdict }
  }
}
