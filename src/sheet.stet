// Draws the cutting sheet for one layer of foam, at full size and seen from above. A cutter follows
// whatever is drawn, so there's nothing on it but red hairlines.
import markup
import ./gaps
import ./geometry { Bounds, mm }
import ./job { Drawer, Job }
import ./plan { Plan, Pocket, keep_walls }
import ./svg

pub fn draw(job: Job, plan: Plan, drawer_index: Size, layer: Size) -> Text {
  proved require every pocket in plan.pockets { pocket.has_fewest_layers(job) }
  proved require keep_walls(plan.pockets, job.margins.wall)

  drawer = job.drawers[drawer_index]
  var cuts = cut_lines(pockets_to_cut(job, plan, drawer_index, layer))

  // The liner's edge comes last, so that the foam is held until its pockets are cut.
  radius = svg.corner_radius(drawer)
  cuts.push("""
    <rect fill="none" stroke="red" stroke-width="0.1" width="{mm(drawer.width)}" height="{mm(drawer.length)}" rx="{radius}" ry="{radius}"/>
    """)
  svg.document(title(drawer, layer), page(drawer), cuts)
}

// Draws what's still to cut in a layer that's kept, if there's anything. Its edge is already cut.
pub fn draw_new(job: Job, plan: Plan, drawer_index: Size, layer: Size) -> Text? {
  proved require every pocket in plan.pockets { pocket.has_fewest_layers(job) }
  proved require keep_walls(plan.pockets, job.margins.wall)
  claim (result is not none) == gains_a_cut(job, plan, drawer_index, layer)

  pockets = new_pockets_to_cut(job, plan, drawer_index, layer)
  if pockets.is_empty() { return none }
  drawer = job.drawers[drawer_index]
  svg.document("{title(drawer, layer)}, new cuts only", page(drawer), cut_lines(pockets))
}

pub spec fn gains_a_cut(job: Job, plan: Plan, drawer: Int, layer: Int) -> Bool {
  any pocket in plan.pockets {
    pocket.status is :new and pocket.drawer == drawer and reaches(job, pocket, layer)
  }
}

fn title(drawer: Drawer, layer: Size) -> Text {
  "{drawer.name}, layer {layer + 1} of {drawer.layers.size}: {mm(drawer.layers[layer])} mm foam"
}

fn page(drawer: Drawer) -> Bounds {
  Bounds { left: 0, top: 0, right: drawer.width, bottom: drawer.length }
}

fn cut_lines(pockets: [Pocket]) -> List<Html> {
  var cuts = List<Html>()
  for pocket in pockets {
    cuts.push("""
      <polygon fill="none" stroke="red" stroke-width="0.1" points="{svg.points(pocket.shape.cut)}"/>
      """)
  }

  cuts
}

fn new_pockets_to_cut(job: Job, plan: Plan, drawer: Size, layer: Size) -> List<Pocket> {
  proved require every pocket in plan.pockets { pocket.has_fewest_layers(job) }
  proved require keep_walls(plan.pockets, job.margins.wall)
  claim result
    == plan.pockets
      .filter(pocket => pocket.drawer == drawer and reaches(job, pocket, layer))
      .filter(pocket => pocket.status is :new)

  pockets_to_cut(job, plan, drawer, layer).filter(pocket => pocket.status is :new)
}

// No item stands proud on foam that should have been cut, no layer is cut that it doesn't reach,
// and nothing is cut for another drawer.
fn pockets_to_cut(job: Job, plan: Plan, drawer: Size, layer: Size) -> List<Pocket> {
  proved require every pocket in plan.pockets { pocket.has_fewest_layers(job) }
  proved require keep_walls(plan.pockets, job.margins.wall)
  claim result
    == plan.pockets.filter(pocket => pocket.drawer == drawer and reaches(job, pocket, layer))
  claim every i, pocket in result {
    every j in 0..i {
      gaps.keep_apart(pocket.shape.cut, result[j].shape.cut, job.margins.wall)
    }
  }

  plan.pockets.filter(pocket => pocket.drawer == drawer and layer < pocket.layers)
}

// Whether the item is thicker than the layers above this one.
spec fn reaches(job: Job, pocket: Pocket, layer: Int) -> Bool {
  drawer = job.drawers.get(pocket.drawer) else return false
  item = job.items.get(pocket.item) else return false
  0 <= layer < drawer.layers.size and drawer.layers[..layer].sum() < item.thickness
}
