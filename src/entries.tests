// Drawers and items for the command's tests, as a job's JSON has them.

// ## Drawers

pub const top = `{"name": "Top", "width": 400, "length": 300, "layers": [10, 10]}`
pub const short = `{"name": "Short", "width": 400, "length": 200, "layers": [10, 10]}`
pub const deep = `{"name": "Deep", "width": 150, "length": 130, "layers": [20, 20]}`
pub const spare = `{"name": "Spare", "width": 300, "length": 200, "layers": [40]}`
pub const imperial = `{"name": "Imperial", "width": 300, "length": 200, "layers": [6.35, 6.35, 10]}`

pub fn narrow(width: Int) -> Text {
  """
    \{"name": "Narrow", "width": {width}, "length": 120, "layers": [20, 20]}
    """
}

pub fn with_corner(drawer: Str, radius: Str) -> Text {
  drawer.replace(`"layers"`, "\"corner\": {radius}, \"layers\"")
}

// ## Items

pub const steel = `{"name": "Steel", "thickness": 18, "outline": "M 0,0 H 300 V 25 H 0 Z"}`
pub const tin = `{"name": "Tin", "thickness": 30, "outline": "M 0,0 H 100 V 80 H 0 Z"}`
pub const peeler = `{"name": "Peeler", "thickness": 8, "outline": "M 0,0 H 120 V 20 H 0 Z"}`
pub const mould = `{"name": "Mould", "thickness": 30, "outline": "M 0,0 H 90 V 80 H 0 Z"}`
pub const whisk = `{"name": "Whisk", "thickness": 12.701, "outline": "M 0,0 H 150 V 30 H 0 Z"}`

// It's 100 mm wide, so a notch on its side doesn't fit the narrow drawer. `more` has other fields.
pub fn box(name: Str, length: Int, more: Str = "") -> Text {
  """
    \{"name": "{name}", "thickness": 30, "outline": "M 0,0 H {length} V 100 H 0 Z"{more}}
    """
}

pub fn knives(quantity: Int) -> Text {
  """
    \{"name": "Knife", "quantity": {quantity}, "thickness": 14,
     "outline": "M 0,0 H 180 V 20 H 0 Z", "sharp": "M 80,20 H 180"}
    """
}

// The blade is 10 mm wide and sharp all round, so a notch can only go on its tang.
pub fn double_edged(tang: Int) -> Text {
  blade = "H {tang + 95} V 10 H {tang}"
  """
    \{"name": "Blade", "thickness": 2, "outline": "M 0,3 H {tang} V 0 {blade} V 7 H 0 Z",
     "sharp": "M {tang},0 {blade}"}
    """
}

pub fn knife_along(outline: Str, edge: Str) -> Text {
  """
    \{"name": "Knife", "thickness": 10, "outline": "{outline}", "sharp": "{edge}"}
    """
}

pub fn curved_knife(curve: Str) -> Text {
  knife_along("M 0,0 H 195.6 {curve} H 0 Z", "M 195.6,0 {curve}")
}
