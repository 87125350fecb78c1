// Writes a stack of sheets as one HTML file, which a browser prints a side at a time.
import ./cut_marks
import ./geometry { in_mm }
import ./marks { Mark }
import ./paging { PageNumber, side_of }
import ./sheet { Face, Sheet }
import ./stack { Placed, Stack }
import ./svg

// `draw` returns the marks of the page with a number.
pub fn document(stack: Stack, draw: fn(PageNumber) -> List<Mark>) -> Text {
  var html = head(stack.sheet)
  for number in 0..stack.sheet_count() {
    for face in Face.all {
      html.add(side(stack.sheet, face, stack.pages_on(number, face), draw))
    }
  }

  html.add("</body>\n</html>\n")
  html
}

// This is Text because an Html's style can't have a number in it. Nothing but lengths goes in.
fn head(sheet: Sheet) -> Text {
  (width, height) = (in_mm(sheet.width), in_mm(sheet.height))
  """
    <!doctype html>
    <html>
    <head>
    <meta charset="utf-8">
    <title>Planner sheets</title>
    <style>
    @page \{ size: {width}mm {height}mm; margin: 0 }
    body \{ margin: 0 }
    body > svg \{ display: block }
    body > svg + svg \{ break-before: page }
    </style>
    </head>
    <body>

    """
}

// This is Text too, since `svg` has already escaped the pages.
fn side(sheet: Sheet, face: Face, pages: [Placed], draw: fn(PageNumber) -> List<Mark>) -> Text {
  (width, height) = (in_mm(sheet.width), in_mm(sheet.height))
  drawings = pages.map(placed => {
    Placed { page, area } = placed
    svg.nested_page(sheet.binder, side_of(page), draw(page), page, area.left, area.top)
  })

  cuts: List<Mark> = if face == :front { cut_marks.draw(sheet) } else { [] }
  """
    <svg class="{face.name}" width="{width}mm" height="{height}mm" viewBox="0 0 {width} {height}">
    {drawings.join("")}{svg.elements(cuts)}</svg>

    """
}
