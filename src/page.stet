// Measures the page around the plot, so that every text has room. Lengths are in pixels. The viewer
// chooses the font, so each character is allowed a generous width.
import unicode
import ./arrows { arrows_for }
import ./axis
import ./captions
import ./comparison { Comparison, Row }
import ./layout { Layout }
import ./wording

pub const margin = 32.0

// The plot starts under the title, the line below it and the axis's labels.
pub const plot_top = 124.0

// The distance from a line of text to a small one under it.
pub const line_height = 16.0

// The distances from the last baseline to the key, and to the page's end if there were no key.
const key_offset = 56.0
const footer_height = 64.0

// An arrow runs at least this far past the axis.
const min_overhang = 84

// The space that's kept clear beyond an arrow's tip.
const tip_clearance = 24.0

// The column that says how much of each role the offer beats.
const standing_width = 84.0

pub data Page {
  width: F64,
  height: F64,
  plot_left: F64,
  plot_height: F64,  // This ends at the last baseline.
  gutter: F64,       // The width that's kept for the arrows on each side of the plot.
}

pub fn measure(comparison: Comparison, plan: Layout, title: Str) -> Page {
  gutter = gutter_width(comparison.rows)
  left = margin + label_width(comparison.rows) + gutter
  right = gutter + margin + if comparison.offer is none { 0.0 } else { standing_width }
  plot_height = plan.baseline_y(comparison.rows.size - 1)
  footer = footer_height + F64(captions.key_lines(comparison).size) * line_height
  Page {
    width: max(left + axis.width + right, margin + header_width(comparison, title) + margin),
    height: plot_top + plot_height + footer,
    plot_left: left,
    plot_height,
    gutter,
  }
}

// Returns how far an arrow runs past the axis.
pub fn Page.overhang(self) -> F64 { @gutter - tip_clearance }

// Returns where the column of what the offer beats ends, measured from the plot's left edge.
pub fn Page.standings_end(self) -> F64 { axis.width + @gutter + standing_width }

// Returns how far down the page a line of the key is.
pub fn Page.key_y(self, line: Int) -> F64 {
  plot_top + @plot_height + key_offset + F64(line) * line_height
}

fn label_width(rows: [Row]) -> F64 {
  var widest = 0.0
  for row in rows {
    name = 9.5 * F64(unicode.display_width(captions.short_name(row)))
    count = 6.5 * F64(captions.ad_count(row).size + 3)
    widest = max(widest, max(name + count, 6.2 * F64(captions.median_label(row).size)))
  }

  widest
}

fn header_width(comparison: Comparison, title: Str) -> F64 {
  title_width = 16.0 * F64(unicode.display_width(title))
  if comparison.unread is none { return title_width }

  // The count of unread ads can make the line under the title wider than the plot.
  max(title_width, 6.5 * F64(unicode.display_width(wording.basis_text(comparison))))
}

// The arrows run into a gutter on each side of the plot. It holds their labels, which a ridge could
// otherwise be painted over.
fn gutter_width(rows: [Row]) -> F64 {
  var widest = min_overhang
  for row in rows {
    for arrow in arrows_for(row.estimate) { widest = max(widest, 7 * arrow.label().size) }
  }

  F64(widest) + tip_clearance
}
