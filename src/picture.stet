// Draws the checking picture for one drawer: the liner with every item in its numbered pocket, and
// a list to tick off below it. A plugged pocket has nothing to check, so it's crossed out.
import markup
import ./checklist { Entry }
import ./geometry { Bounds, Point, Segment, millimetre, mm }
import ./job { Drawer, Job }
import ./plan { Plan, are_numbered }
import ./squaring
import ./stencil { Stencil }
import ./svg

// Sizes are in tenths of an em.
table Style | size: Int | weight: Int | colour: Str {
  title     | 18        | 700         | "#1d232a"
  body      | 10        | 400         | "#1d232a"
  numbers   | 10        | 700         | "#1d232a"
  detail    | 8         | 400         | "#5c6670"
  warning   | 10        | 700         | "#b3261e"
}

// It's filled from the top down, and widens to hold its text. The drawer's back left corner is the
// origin, so pockets have the same coordinates as on the cutting sheets.
type Page { em: Int, right: Int, bottom: Int, elements: List<Html> = [] }

pub fn draw(job: Job, plan: Plan, drawer_index: Size) -> Text {
  proved require are_numbered(plan.pockets, plan.last_number)

  drawer = job.drawers[drawer_index]
  entries = checklist.entries(plan, drawer_index, marks_new: false)
  title = checklist.title(job, drawer_index)

  // Text grows with the drawer, so that it can be read when the picture is shrunk to fit paper.
  em = max(max(drawer.width, drawer.length) / 55, 4 * millimetre)
  var page = Page { em, right: drawer.width, bottom: drawer.length }
  page.write(Point(0, -3 * em), :title, title)
  page.write(Point(0, -em * 13 / 10), :body, checklist.summary(job, plan, drawer_index))
  page.add_liner(drawer, entries, job.margins.finger)
  page.add_checklist(job, entries.filter(entry => entry.ending is not :plugged))
  page.add_left_over(checklist.left_over_lines(job, plan))

  view = Bounds {
    left: -2 * em,
    top: -6 * em,
    right: page.right + 2 * em,
    bottom: page.bottom + 2 * em,
  }

  page.elements.insert(0, """
    <rect x="{mm(view.left)}" y="{mm(view.top)}" width="{mm(view.width())}" height="{mm(view.height())}" fill="white"/>
    """)
  svg.document(title, view, page.elements)
}

fn Page.add_liner(edit self, drawer: Drawer, entries: [Entry], finger: Int) {
  corner = svg.corner_radius(drawer)
  @elements.push("""
    <rect width="{mm(drawer.width)}" height="{mm(drawer.length)}" rx="{corner}" ry="{corner}" fill="#2a3139"/>
    """)
  pockets = entries.flat_map(entry => entry.pockets)

  // A cross may span a hollow that another pocket lies in, so it's drawn first.
  for pocket in pockets {
    if pocket.status is :plugged { @elements.push(plugged_pocket(pocket.shape)) }
  }

  filled = pockets.filter(pocket => pocket.status is not :plugged).map(pocket => pocket.shape)
  for shape in filled { @elements.push(filled_pocket(shape)) }
  for edge in filled.flat_map(shape => shape.sharp) { @elements.push(sharp_line(edge)) }

  // Numbers come last, so that no pocket is drawn over one.
  shapes = pockets.map(pocket => pocket.shape)
  for pocket in pockets {
    radius = badge_radius(pocket.shape.notch, shapes, finger)
    @elements.push(badge(pocket.shape.notch, radius, pocket.number))
  }
}

fn filled_pocket(shape: Stencil) -> Html {
  """
    <polygon fill="#ffc21a" points="{svg.points(shape.cut)}"/>
    <polygon fill="#dde3e9" stroke="#6b7682" stroke-width="0.3" points="{svg.points(shape.outline)}"/>
    <circle cx="{mm(shape.balance.x)}" cy="{mm(shape.balance.y)}" r="1.2" fill="#6b7682"/>
    """
}

fn plugged_pocket(shape: Stencil) -> Html {
  [a, b, c, d] = squaring.box_corners(shape.outline).map(corner => "{mm(corner.x)},{mm(corner.y)}")
    else panic("a box has four corners")
  """
    <polygon fill="#59636e" points="{svg.points(shape.cut)}"/>
    <path d="M {a} L {c} M {b} L {d}" fill="none" stroke="#dde3e9" stroke-width="1.5" stroke-linecap="round"/>
    """
}

fn sharp_line(edge: Segment) -> Html {
  """
    <line x1="{mm(edge.from.x)}" y1="{mm(edge.from.y)}" x2="{mm(edge.to.x)}" y2="{mm(edge.to.y)}" stroke="red" stroke-width="1.5" stroke-linecap="round"/>
    """
}

// The number goes in the notch, which has room for it however slender the item is. It spills out of
// a notch that's too small to read it in, but only halfway to the next one.
fn badge_radius(notch: Point, shapes: [Stencil], finger: Int) -> Int {
  var radius = 4 * millimetre
  if finger / 2 >= radius { return finger / 2 }
  for other in shapes {
    apart = other.notch.minus(notch)
    if other.notch != notch { radius = min(radius, apart.dot(apart).isqrt() / 2) }
  }

  radius
}

fn badge(centre: Point, radius: Int, number: Int) -> Html {
  size = radius * 5 / 2 / max("{number}".size, 2)
  """
    <circle cx="{mm(centre.x)}" cy="{mm(centre.y)}" r="{mm(radius)}" fill="#ffc21a"/>
    <text x="{mm(centre.x)}" y="{mm(centre.y + size * 35 / 100)}" font-family="Arial, sans-serif" font-size="{mm(size)}" font-weight="700" text-anchor="middle">{number}</text>
    """
}

fn Page.add_checklist(edit self, job: Job, entries: [Entry]) {
  var indent = 0, widest = 0
  for entry in entries {
    indent = max(indent, 2 * @em + @width_of(entry.numbers(), :numbers))
    widest = max(widest, @width_of(entry.contents(job), :body))
    widest = max(widest, @width_of(entry.depth(job), :detail))
  }

  columns = max(@right / (indent + widest + @em), 1)
  (column_width, rows, row_height) = (@right / columns, entries.size.ceil_div(columns), 3 * @em)
  for index, entry in entries {
    start = Point(index / rows * column_width, @bottom + (index % rows + 1) * row_height)
    @elements.push("""
      <rect x="{mm(start.x)}" y="{mm(start.y - @em * 85 / 100)}" width="{mm(@em)}" height="{mm(@em)}" fill="none" stroke="#1d232a" stroke-width="{mm(@em / 14)}"/>
      """)
    @write(start.plus(Point(@em * 3 / 2, 0)), :numbers, entry.numbers())
    @write(start.plus(Point(indent, 0)), :body, entry.contents(job))
    @write(start.plus(Point(indent, @em * 11 / 10)), :detail, entry.depth(job))
  }

  @bottom += rows * row_height + @em
}

fn Page.add_left_over(edit self, lines: [Text]) {
  if lines.is_empty() { return }
  @bottom += @em * 5 / 2
  @write(Point(0, @bottom), :warning, "Left over, with no pocket in any drawer")
  for line in lines {
    @bottom += @em * 3 / 2
    @write(Point(0, @bottom), :body, line)
  }
}

fn Page.write(edit self, start: Point, style: Style, text: Str) {
  @right = max(@right, start.x + @width_of(text, style))
  @elements.push("""
    <text x="{mm(start.x)}" y="{mm(start.y)}" font-family="Arial, sans-serif" font-size="{mm(@em * style.size / 10)}" font-weight="{style.weight}" fill="{style.colour}">{text}</text>
    """)
}

// A generous guess. It counts bytes, since the scripts with the widest letters take several each.
fn Page.width_of(self, text: Str, style: Style) -> Int { text.size * @em * style.size * 7 / 100 }
