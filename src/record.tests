import ./samples { rounded, sample_job, sample_plan }
import ./shapes { at, line }

fn sample() -> Record {
  Record { job: sample_job(), pockets: sample_plan().pockets, last_number: 4 }
}

fn refusal(damage: fn(edit Record)) -> Text {
  var damaged = sample()
  damage(edit damaged)
  _ = read(json.encode(damaged)) catch BadRecord(e) { return e.reason }
  "accepted"
}

fn shift(edit pocket: Pocket, x: Int) {
  pocket.shape = pocket.shape.map(point => point.plus(Point(x, 0)))
}

expect read(write(sample_job(), sample_plan())) == sample()

test "what isn't a whole record is refused" {
  whole = write(sample_job(), sample_plan())
  expect read(each("", "\{}", "[]", whole[..whole.size - 1], whole + whole)) fails BadRecord { .. }
}

test "a pocket that breaks a rule of cutting is refused, with its item and drawer" {
  broken = "breaks the rules for its cut, its notch or the wall"
  expect refusal(r => shift(edit r.pockets[1], -4000)) == "accepted"
  expect refusal(r => shift(edit r.pockets[1], -4001))
    == "pocket 2, for Knife in Knives & forks, {broken}"
  expect refusal(r => shift(edit r.pockets[3], 4001)) == "pocket 4, for Scoop <8> in Side, {broken}"
  expect refusal(r => r.job.drawers[1].corner = 19_000) == "accepted"
  expect refusal(r => r.job.drawers[1].corner = 20_000)
    == "pocket 4, for Scoop <8> in Side, {broken}"
  expect refusal(r => r.pockets[0].shape.notch = at(35, 21)).ends_with(broken)
  expect refusal(r => r.job.items[1].sharp = [line(2, 2, 48, 2)]).starts_with("pocket 3,")
  expect refusal(r => r.pockets[2].layers = each(0, 1, 3, 4))
    == "pocket 3, for Scoop <8> in Knives & forks, goes through the wrong layers"
}

test "a number that's taken, or that a later pocket would be given, is refused" {
  out_of_order = "has a number that's repeated or out of order"
  expect refusal(r => r.pockets[1].number = 1).ends_with(out_of_order)
  expect refusal(r => r.pockets[0].number = 0).ends_with(out_of_order)
  expect refusal(r => r.last_number = 3) == "pocket 4, for Scoop <8> in Side, {out_of_order}"
  expect refusal(r => r.last_number = 9) == "accepted"
}

test "a name that's shared in the record is refused" {
  var twins = sample()
  twins.job.items[1].name = "Knife"
  expect read(json.encode(twins)) fails Ambiguous {
    reason: "Knife: two items in the record share this name",
    ..,
  }
}

test "what no run could have written is refused without a panic" {
  far = each(Int.min_value(), Int.max_value())
  expect refusal(r => r.pockets[0].item = 2) == "pocket 1 has an unknown drawer or item"
  expect refusal(r => r.pockets[0].drawer = 2) == "pocket 1 has an unknown drawer or item"
  expect refusal(r => r.pockets[0].shape.cut.corners[1].x = far).ends_with("reaches too far")
  expect refusal(r => r.job.items[0].balance.y = far) == "Knife reaches too far"
  expect refusal(r => r.job.margins.clearance = 1 << 50) == "the clearance is too large"
  expect refusal(r => r.last_number = far) == "the last number is out of range"
  expect refusal(r => r.job.drawers[0].name = "a\nb") == "a name isn't one line of text"
}

test "a corner's radius may be up to half the shorter side" {
  expect refusal(r => r.job.drawers.push(rounded(90, 60, 30))) == "accepted"
  expect refusal(r => r.job.drawers[1].corner = each(30_001, 1 << 50))
    == "Side has corners that are too large"
}

test "a record with any one number changed is refused or read, and never panics" (
  choice: u16,
  value: Int,
) {
  var parts = write(sample_job(), sample_plan()).split(':').map(part => Text(part))
  edit part = parts[Int(choice) % parts.size]
  digits = part.bytes.skip(0, ascii_set("0123456789"))
  if digits > 0 { part = "{value}{part[digits..]}" }
  _ = read(parts.join(":")) catch _ { return }
}
