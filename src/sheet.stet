// Draws the cutting sheet for one layer of foam, at full size and seen from above. A cutter follows
// whatever is drawn, so there's nothing on it but red hairlines.
import markup
import ./geometry { Bounds, mm }
import ./job { Job }
import ./plan { Plan, Pocket }
import ./svg

pub fn draw(job: Job, plan: Plan, drawer_index: Size, layer: Size) -> Text {
  drawer = job.drawers[drawer_index]
  var cuts = List<Html>()
  for pocket in plan.pockets {
    if not is_cut_in(pocket, drawer_index, layer) { continue }
    cuts.push("""
      <polygon fill="none" stroke="red" stroke-width="0.1" points="{svg.points(pocket.shape.cut)}"/>
      """)
  }

  // The liner's edge comes last, so that the foam is held until its pockets are cut.
  cuts.push("""
    <rect fill="none" stroke="red" stroke-width="0.1" width="{mm(drawer.width)}" height="{mm(drawer.length)}"/>
    """)
  title =
    "{drawer.name}, layer {layer + 1} of {drawer.layers.size}: {mm(drawer.layers[layer])} mm foam"
  svg.document(title, Bounds { left: 0, top: 0, right: drawer.width, bottom: drawer.length }, cuts)
}

fn is_cut_in(pocket: Pocket, drawer: Size, layer: Size) -> Bool {
  pocket.drawer == drawer and layer < pocket.layers
}

// No item stands proud on foam that should have been cut, and no layer is cut that it doesn't
// reach.
pub proof fn cuts_just_the_layers_that_an_item_reaches(job: Job, pocket: Pocket, layer: Size) {
  require pocket.has_fewest_layers(job), layer < job.drawers[pocket.drawer].layers.size
  claim is_cut_in(pocket, pocket.drawer, layer)
    == (job.drawers[pocket.drawer].layers[..layer].sum() < job.items[pocket.item].thickness)
}
