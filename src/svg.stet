// What the cutting sheets and the checking pictures share. One SVG unit is one millimetre.
import markup
import ./geometry { Polygon, mm }

pub fn document(title: Str, width: Int, height: Int, elements: [Html]) -> Text {
  lines: List<Html> = elements.map(element => line(element))
  page: Html = """
    <svg xmlns="http://www.w3.org/2000/svg" width="{mm(width)}mm" height="{mm(height)}mm" viewBox="0 0 {mm(width)} {mm(height)}">
    <title>{title}</title>
    {lines}</svg>
    """
  page.xml() + "\n"
}

fn line(element: Html) -> Html { "{element}\n" }

pub fn points(shape: Polygon) -> Text {
  shape.corners.map(corner => "{mm(corner.x)},{mm(corner.y)}").join(" ")
}
