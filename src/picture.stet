// Draws the mosaic as SVG.
import colors { Color }
import markup
import ./amount { Amount }
import ./awning
import ./figures { Figures, Row }
import ./grid { Area, Cell }
import ./lettering { Line }
import ./mosaic { Lot, Mosaic }
import ./palette
import ./paving { Border }
import ./rounding { Worth }
import ./stones { pitch }

pub fn draw(figures: Figures, worth: Worth) -> Text {
  square = Mosaic(figures.rows, worth)
  border = Border.around(square.side)
  margin = F64(border.thickness * pitch) * border.scale
  size = F64(square.side * pitch) + 2.0 * margin
  stalls: List<Html> =
    List.filled_by(square.lots.size, at => draw_stall(square.lots[at], figures.rows[at], at))
  svg: Html = """
    <svg xmlns="http://www.w3.org/2000/svg" viewBox="{-margin} {-margin} {size} {size}"
      font-family="{lettering.font}" text-anchor="middle">
    <g class="border" transform="scale({border.scale})">{border.draw()}</g>
    {paving.square(square.side)}
    {stalls}
    {draw_goat(square, figures.rows)}
    </svg>

    """
  svg.xml()
}

fn draw_stall(lot: Lot, row: Row, at: Size) -> Html {
  tint = palette.tint(at)
  fringe: Html = if lot.has_fringe {
    awning.fringe(lot.stall.shadow, lot.kept, lot.stall.fringe.height)
  } else {
    ""
  }

  """
    <g class="stall">
    <title>{row.name}: {change(row)}</title>
    {draw_sign(lot.stall.sign, row)}
    {awning.draw(lot.stall.awning, tint, lot.has_fringe)}
    {fringe}
    {stones.bed(lot.bitten, palette.mix(tint, palette.white, 0.68), 0.5)}
    {stones.bed(lot.kept, palette.lighten(tint, -0.16), 0.5)}
    {counted("kept", lot.kept, tint, "{row.name}, left")}
    {counted("bitten", lot.bitten, palette.pale(tint), "{row.name}, bitten")}
    </g>

    """
}

fn draw_sign(sign: Area, row: Row) -> Html {
  height = F64(sign.height * pitch)
  name = Line {
    middle: F64((sign.x + sign.right()) * pitch) / 2.0,
    baseline: F64(sign.y * pitch) + 0.45 * height,
    width: F64(sign.width * pitch),
    size: 0.5 * height,
  }

  amounts = Line { ..name, baseline: name.baseline + 0.43 * height, size: 0.38 * height }
  "{name.carve(name.shorten(row.name), palette.ink, is_bold: true)}{amounts.carve(change(row), palette.ink)}"
}

// The row's own figures, which are never rounded.
fn change(row: Row) -> Text {
  both = "{amount.show(row.before)} → {amount.show(row.after)}"
  if row.grew() {
    return "{both} (+{amount.show(Amount(row.after - row.before))})"
  }

  if row.loss() > 0 { "{both} (−{amount.show(row.loss())})" } else { both }
}

fn draw_goat(square: Mosaic, rows: [Row]) -> Html {
  patches: List<Html> = List.filled_by(rows.size, at => {
    counted("patch", square.lots[at].patch, palette.tint(at), "{rows[at].name}, in the goat")
  })

  """
    <g class="goat">
    {stones.bed(square.lots.flat_map(lot => lot.patch), palette.ink, 2.5)}
    {patches}
    </g>
    """
}

// A group of tiles that a reader can count. Pointing at it shows the answer.
fn counted(kind: Literal, cells: [Cell], color: Color, label: Str) -> Html {
  tiles: List<Html> = cells.map(cell => stones.tile(cell, color, 0.025))
  "<g class='{kind}'><title>{label}: {cells.size.with_noun("tile", "tiles")}</title>{tiles}</g>\n"
}
