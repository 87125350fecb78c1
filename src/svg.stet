// Writes a page as SVG, in which one unit is a millimeter.
import markup
import sha256
import ./binder { Binder, Side }
import ./geometry { Rect, in_mm }
import ./marks { Label, Mark }

// Every page has this description, which stays even if someone changes the page.
pub const signature = "A page of a ring binder planner"

// Lets a line on the edge of the writing area keep its thickness. It's far less than the clearance
// around a hole.
const pen_allowance = 200

// Returns a page as a file of its own.
pub fn page(paper: Binder, side: Side, marks: [Mark]) -> Text {
  (width, height) = (in_mm(paper.width), in_mm(paper.height))
  """
    <svg xmlns="http://www.w3.org/2000/svg" width="{width}mm" height="{height}mm" viewBox="0 0 {width} {height}">
    {drawing(paper, side, marks, "writing-area")}</svg>

    """
}

// Returns a page to go at (x, y) in a larger drawing. An id is for a whole document, so the page's
// number keeps it from being clipped to another page's writing area.
pub fn nested_page(paper: Binder, side: Side, marks: [Mark], number: Int, x: Int, y: Int) -> Text {
  (width, height) = (in_mm(paper.width), in_mm(paper.height))
  """
    <svg x="{in_mm(x)}" y="{in_mm(y)}" width="{width}" height="{height}" viewBox="0 0 {width} {height}">
    {drawing(paper, side, marks, "writing-area-{number}")}</svg>

    """
}

// The marks are clipped to the writing area, so that not even a font that's wider than expected can
// reach a hole. Outside it are only guides for cutting and punching.
//
// This is Text because an Html can't be given the id that `clip-path` refers to. Nothing is escaped
// here, so a user's words have to come through `elements`.
fn drawing(paper: Binder, side: Side, marks: [Mark], clip_id: Str) -> Text {
  """
    {guides(paper, side).xml()}<clipPath id="{clip_id}">{clip(paper, side).xml()}</clipPath>
    <g clip-path="url(#{clip_id})" font-family="Helvetica, Arial, 'Liberation Sans', sans-serif" text-rendering="geometricPrecision">
    {elements(marks)}</g>

    """
}

// Two pages have the same one if they're drawn alike.
pub data Fingerprint { digest: [u8; 32] }

// The holes are written in the planner file's order, which doesn't show, so it's left out.
pub fn fingerprint(document: [u8]) -> Fingerprint {
  var hash = sha256.Sha256(), holes = List<[u8]>()
  for line in document.split('\n') {
    if is_hole(line) { holes.push(line) } else { hash.add(line) }
  }

  for line in holes.sorted() { hash.add(line) }
  Fingerprint { digest: hash.digest() }
}

fn guides(paper: Binder, side: Side) -> Html {
  holes = paper.holes.map(y => hole(paper, side, y))
  """
    <desc>{signature}</desc>
    <rect class="paper" width="{in_mm(paper.width)}" height="{in_mm(paper.height)}" fill="#fff" stroke="#bcc4cd" stroke-width="0.2"/>
    {holes}
    """
}

fn clip(paper: Binder, side: Side) -> Html {
  area = paper.writing_area(side).grown(pen_allowance)
  """
    <rect x="{in_mm(area.left)}" y="{in_mm(area.top)}" width="{in_mm(area.width())}" height="{in_mm(area.height())}"/>
    """
}

// `fingerprint` finds the holes by `is_hole`, so each needs a line of its own that starts as that
// expects. It reads the pages that earlier versions saved too.
fn hole(paper: Binder, side: Side, y: Int) -> Html {
  """
    <circle class="hole" cx="{in_mm(paper.hole_x(side))}" cy="{in_mm(y)}" r="{in_mm(paper.hole_diameter / 2)}" fill="none" stroke="#bcc4cd" stroke-width="0.12"/>

    """
}

fn is_hole(line: [u8]) -> Bool { line.starts_with(`<circle class="hole"`) }

// The Html escapes the labels, and `xml` replaces any character that an XML file can't have.
pub fn elements(marks: [Mark]) -> Text {
  written: Html = "{marks.map(element)}"
  written.xml()
}

fn element(mark: Mark) -> Html {
  match mark {
    :line(pen, ends) => """
      <line x1="{in_mm(ends.left)}" y1="{in_mm(ends.top)}" x2="{in_mm(ends.right)}" y2="{in_mm(ends.bottom)}" stroke="{pen.color}" stroke-width="{in_mm(pen.thickness)}"/>

      """
    :box(paint, area) => """
      <rect class="{paint.name}" x="{in_mm(area.left)}" y="{in_mm(area.top)}" width="{in_mm(area.width())}" height="{in_mm(area.height())}" fill="{paint.fill}" stroke="{paint.outline}" stroke-width="0.15"/>

      """
    :label(label) => text_element(label)
  }
}

fn text_element(label: Label) -> Html {
  (x, y) = (in_mm(label.x), in_mm(label.y))
  turn: Text? = if label.is_turned { "rotate(-90 {x} {y})" } else { none }
  """
    <text class="{label.role.name}" x="{x}" y="{y}" transform="{turn}" font-size="{in_mm(label.size)}" text-anchor="{label.anchor.name}" fill="{label.role.color}">{label.text}</text>

    """
}
