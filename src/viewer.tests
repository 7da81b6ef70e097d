// Reads the SVG back, so that the picture's tests check what a viewer would show.
import ./comparison { Comparison }
import ./picture

// A point, in pixels. y grows downward.
pub data Point { x: F64, y: F64 }

// `text` runs up to the next tag, and `origin` is the point on the page that x and y start from.
pub data Element { name: Text, tag: Text, text: Text, origin: Point }

// A labeled grid line. These are all that a reader has to tell what pay an x stands for.
pub data Tick { x: F64, figure: F64, above: Element, below: Element }

// A median's or a quartile's line, with its ends in the plot.
pub data Line { kind: Text, x: F64, foot: F64, top: F64 }

// `start` and `tip` are x's in the plot.
pub data DrawnArrow { start: F64, tip: F64, label: Text }

pub data DrawnRow {
  source: Text,
  elements: List<Element>,
  baseline: F64,
  points: List<Point>,  // The ridge's outline, measured from the baseline.
  lines: List<Line>,
}

// Each list is in the order that it's painted.
pub data Picture {
  source: Text,
  width: F64,
  height: F64,
  origin: Point,  // The plot's top left corner.
  header: List<Element>,
  ticks: List<Tick>,
  rows: List<DrawnRow>,
  overlay: List<Element>,  // What's painted in the plot after the last row.
  key: List<Element>,
}

pub fn view(compared: Comparison, title: Str = "") -> Picture {
  source = picture.as_svg(compared, title)
  (top, some(plot)) = source.cut_text("<g transform=") else panic("the picture has a plot")
  [.., overlay, key] = plot.split_text("</g>").list() else panic("the plot ends")
  parts = plot.split_text("<g class=\"row\"").list()
  (corner, origin) = (Point { x: 0.0, y: 0.0 }, translation(plot))
  header = elements_in(top, corner)
  Picture {
    source,
    width: header[0].number("width"),
    height: header[0].number("height"),
    origin,
    header,
    ticks: elements_in(parts[0], origin).chunks(3).map(elements => read_tick(elements)),
    rows: parts[1..].map(rest => read_row(rest.cut_text("</g>").0, origin)),
    overlay: elements_in(overlay, origin),
    key: elements_in(key, corner),
  }
}

// Taking the markup apart

pub fn text_between(text: Str, start: Str, end: Str) -> Text? {
  (try text.cut_text(start).1).cut_text(end).0
}

fn to_number(text: Str?) -> F64 { text?.to_float() else panic("that's a number") }

fn to_point(text: Str, separator: u8) -> Point {
  (x, y) = text.cut(separator)
  Point { x: to_number(x), y: to_number(y) }
}

fn translation(source: Str) -> Point {
  to_point(text_between(source, "translate(", ")") else panic("a group has an origin"), ' ')
}

fn elements_in(source: Str, origin: Point) -> List<Element> {
  source.split('<').list()[1..].filter(part => not part.starts_with("/")).map(part => {
    (tag, some(text)) = part.cut('>') else panic("a tag ends")
    unescaped = text.replace("&lt;", "<").replace("&gt;", ">").replace("&amp;", "&")
    Element { name: tag.cut(' ').0, tag: tag.replace("'", "\""), text: unescaped, origin }
  })
}

pub fn Element.attribute(self, name: Str) -> Text? { text_between(@tag, " {name}=\"", "\"") }

pub fn Element.number(self, name: Str) -> F64 { to_number(@attribute(name)) }

pub fn Element.has_class(self, class: Str) -> Bool {
  (@attribute("class") else "").words().has(class)
}

// Returns the elements of one name, such as "text", or of one class, such as ".offer".
pub fn select(elements: [Element], selector: Str) -> List<Element> {
  class = selector.strip_prefix(".") else return elements.filter(found => found.name == selector)
  elements.filter(found => found.has_class(class))
}

// Like `select`, where there has to be just one.
pub fn only(elements: [Element], selector: Str) -> Element {
  [found] = select(elements, selector) else panic("there's one such element")
  found
}

// The axis

fn read_tick(elements: [Element]) -> Tick {
  [line, above, below] = elements else panic("a grid line has two labels")
  x = line.number("x1")
  expect line.has_class("grid") and (above.number("x"), above.number("y")) == (x, -10.0)
  expect [above, below].all(label => label.attribute("text-anchor") == "middle")

  figure = above.text.replace("k", "e3").replace("M", "e6").replace("B", "e9").replace("T", "e12")
  Tick { x, figure: to_number(figure), above, below }
}

// Goes by the first and the last tick. Each of the three coordinates is rounded to 0.1.
pub fn Picture.puts(self, figure: F64, x: F64) -> Bool {
  (first, last) = (@ticks[0], @ticks[@ticks.size - 1])
  part = (figure / first.figure).ln() / (last.figure / first.figure).ln()
  rounding = 0.0501 * (1.0 + part.abs() + (1.0 - part).abs())
  (first.x + part * (last.x - first.x) - x).abs() <= rounding
}

// Rows, with their arrows and lines

fn read_row(source: Str, plot_origin: Point) -> DrawnRow {
  baseline = translation(source).y
  elements = elements_in(source, Point { x: plot_origin.x, y: plot_origin.y + baseline })
  pairs = select(elements, "polygon").first()?.attribute("points") else ""
  lines = (select(elements, ".quartile") + select(elements, ".median")).map(line => {
    x = line.number("x1")
    expect line.name == "line" and line.number("x2") == x and line.number("y1") == 0.0
    Line {
      kind: line.attribute("class") else "",
      x,
      foot: baseline,
      top: baseline + line.number("y2"),
    }
  })

  DrawnRow {
    source,
    elements,
    baseline,
    points: pairs.words().map(pair => to_point(pair, ',')),
    lines,
  }
}

// Returns the y in the plot of the ridge's outline, or of its baseline where it has none.
pub fn DrawnRow.top_at(self, x: F64) -> F64 {
  for at in 1..@points.size {
    (from, to) = (@points[at - 1], @points[at])
    if from.x <= x <= to.x {
      return @baseline + from.y + (to.y - from.y) * (x - from.x) / (to.x - from.x)
    }
  }

  @baseline
}

pub fn DrawnRow.lines_of(self, kind: Str) -> List<Line> { @lines.filter(line => line.kind == kind) }

pub fn DrawnRow.arrows(self) -> List<DrawnArrow> {
  (paths, labels) = (select(@elements, "path"), select(@elements, ".small"))
  List.filled_by(paths.size, at => {
    path = paths[at].attribute("d") else panic("an arrow is a path")
    (start, tip) = (text_between(path, "M", ","), text_between(path, ",0H", "M"))
    DrawnArrow { start: to_number(start), tip: to_number(tip), label: labels[at].text }
  })
}

// Returns the dotted lines of this kind that are painted after every ridge and every mark.
pub fn Picture.dotted_lines(self, kind: Str) -> List<Line> {
  last_cover = @overlay.find_last_where(element => element.name is "polygon" | "circle") else -1
  select(@overlay[last_cover + 1..], ".{kind}-behind").map(element => {
    path = element.attribute("d") else panic("a dotted line is a path")
    (start, top) = path.trim_prefix("M").cut('V')
    foot = to_point(start, ',')
    Line { kind, x: foot.x, foot: foot.y, top: to_number(top) }
  })
}

pub fn Picture.is_dotted(self, line: Line) -> Bool {
  @dotted_lines(line.kind).any(dotted => {
    dotted.x == line.x and dotted.foot == line.foot and (dotted.top - line.top).abs() < 0.11
  })
}

// The offer

pub fn Picture.marks(self) -> List<Point> {
  select(@overlay, "circle").map(mark => Point { x: mark.number("cx"), y: mark.number("cy") })
}

// Returns the texts under "It beats": each row's figure, and then its limits.
pub fn Picture.standings(self) -> List<Element> {
  line = @overlay.find_where(element => element.has_class("offer-line")) else return []
  select(@overlay[line..], "text")
}

// Returns the figure that's at the height of this row.
pub fn Picture.standing_beside(self, row: DrawnRow) -> Element {
  [found] = @standings().filter(text => text.number("y") == row.baseline) else panic("one figure")
  expect found.attribute("text-anchor") == "end"
  found
}

// The room that text takes

// Ordinary text in a bold sans-serif font is about this wide.
pub fn text_width(text: Str, font_size: F64) -> F64 { 0.55 * font_size * F64(text.char_count()) }

// The part of the page that a text covers.
pub data Area { left: F64, right: F64, top: F64, bottom: F64 }

pub fn Element.area(self) -> Area {
  size = if @has_class("small") { 11.0 } else { 13.0 }
  width = text_width(@text, size)
  part_before = match @attribute("text-anchor") else "start" {
    "end" => 1.0
    "middle" => 0.5
    else => 0.0
  }

  (left, y) = (@origin.x + @number("x") - part_before * width, @origin.y + @number("y"))
  Area { left, right: left + width, top: y - size, bottom: y + size / 4.0 }
}

pub fn Area.overlaps(self, other: Area) -> Bool {
  @left < other.right and other.left < @right and @top < other.bottom and other.top < @bottom
}
