// What the cutting sheets and the checking pictures share. One SVG unit is one millimetre.
import markup
import ./geometry { Bounds, Polygon, mm }
import ./job { Drawer }

pub fn document(title: Str, view: Bounds, elements: [Html]) -> Text {
  (width, height) = (mm(view.width()), mm(view.height()))
  lines: List<Html> = elements.map(element => line(element))
  page: Html = """
    <svg xmlns="http://www.w3.org/2000/svg" width="{width}mm" height="{height}mm" viewBox="{mm(view.left)} {mm(view.top)} {width} {height}">
    <title>{title}</title>
    {lines}</svg>
    """
  page.xml() + "\n"
}

fn line(element: Html) -> Html { "{element}\n" }

pub fn points(shape: Polygon) -> Text {
  shape.corners.map(corner => "{mm(corner.x)},{mm(corner.y)}").join(" ")
}

// A square liner has none, which leaves the attribute out.
pub fn corner_radius(drawer: Drawer) -> Text? {
  if drawer.corner == 0 { none } else { mm(drawer.corner) }
}
