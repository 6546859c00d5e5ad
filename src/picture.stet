// Draws the mosaic as SVG.
import colors { Color }
import markup
import ./amount { Amount }
import ./awning
import ./figures { Figures, Stall }
import ./grid { Area, Cell }
import ./inscription
import ./lettering { Line }
import ./mosaic { Lot, Mosaic }
import ./palette
import ./paving { Border }
import ./rounding { Worth, is_nearest }
import ./seams
import ./stones { pitch }
import ./tally { lost }
import ./traces

pub const usual_title = "What the Goat Ate"

pub fn draw(figures: Figures, worth: Worth, title: Str = usual_title) -> Text {
  // Every stall is drawn once, in order, with the tiles that were laid out for it.
  claim draw_stall.calls.size == figures.stalls.size
  claim before draw_stall(lot, stall, at) {
    at == draw_stall.calls.size
      and figures.stalls.get(at) == stall
      and Mosaic(figures.stalls, worth).lots.get(at) == lot
  }

  claim draw_goat.calls.size == 1
  claim before draw_goat(drawn, stalls) {
    drawn == Mosaic(figures.stalls, worth) and stalls == figures.stalls
  }

  square = Mosaic(figures.stalls, worth)
  goat_tiles = square.lots.sum(lot => lot.patch.size)
  border = Border.around(square.side)
  margin = F64(border.thickness * pitch) * border.scale
  size = F64(square.side * pitch) + 2.0 * margin

  // The viewer's font may carry a name far beyond its sign, so the signs go under all the tiles.
  signs: List<Html> = List.filled_by(
    square.lots.size,
    at => draw_sign(square.lots[at].areas.sign, figures.stalls[at]),
  )
  drawn_stalls: List<Html> =
    List.filled_by(square.lots.size, at => draw_stall(square.lots[at], figures.stalls[at], at))
  svg: Html = """
    <svg xmlns="http://www.w3.org/2000/svg" viewBox="{-margin} {-margin} {size} {size}"
      font-family="{lettering.font}" text-anchor="middle">
    <title>{lettering.isolate_if_needed(title)}</title>
    <g class="border" transform="scale({border.scale})">
    {border.draw()}
    {draw_inscriptions(border, figures, worth, title, goat_tiles)}
    </g>
    {paving.square(square.side)}
    {signs}
    {drawn_stalls}
    {draw_goat(square, figures.stalls)}
    </svg>

    """
  svg.xml()
}

fn draw_inscriptions(
  border: Border,
  figures: Figures,
  worth: Worth,
  title: Str,
  goat_tiles: Int,
) -> Html {
  proved require is_nearest(goat_tiles, figures.stalls.sum(stall => lost(stall)), worth)

  (top, bottom) = border.slabs()
  heading = Line.within(top, baseline: 0.52, size: 0.5, bottom: 0.6)
  rounding_note = inscription.rounding_line(figures.stalls, worth, goat_tiles)
  """
    {heading.carve(lettering.isolate_if_needed(title), is_bold: true)}
    {Line.within(top, 0.87, 0.26, top: 0.65).carve(inscription.verdict(figures.stalls))}
    {Line.within(bottom, 0.34, 0.28).carve(inscription.worth_line(worth, goat_tiles), is_bold: true)}
    {Line.within(bottom, 0.62, 0.22).carve(rounding_note)}
    {Line.within(bottom, 0.88, 0.22, top: 0.68).carve(inscription.key(figures))}
    """
}

fn draw_stall(lot: Lot, stall: Stall, at: Size) -> Html {
  tint = palette.tint(at)
  fringe: Html = if lot.has_fringe {
    awning.fringe(lot.areas.shadow, lot.kept, lot.areas.fringe.height)
  } else {
    ""
  }

  """
    <g class="stall">
    {tooltip(stall)}
    {awning.draw(lot.areas.awning, tint, lot.has_fringe)}
    {fringe}
    {stones.bed(lot.kept + lot.bitten, palette.mix(tint, palette.white, 0.55), 0.5)}
    {counted("kept", lot.kept, tint, stall, "left")}
    {stones.scratch(lot.kept, at, palette.white)}
    {counted("bitten", lot.bitten, palette.pale(tint), stall, "bitten")}
    {stones.scratch(lot.bitten, at, tint)}
    {traces.tooth_marks(lot.kept, lot.bitten, palette.pale(tint))}
    </g>

    """
}

fn draw_sign(sign: Area, stall: Stall) -> Html {
  // A name's accents may rise into the margin above its sign.
  name = Line.within(sign, baseline: 0.45, size: 0.5, top: -0.15, bottom: 0.58)
  """
    <g class="sign">
    {tooltip(stall)}
    {name.carve(lettering.isolate_if_needed(name.shorten(stall.name)), is_bold: true)}
    {Line.within(sign, baseline: 0.88, size: 0.38).carve(change(stall))}
    </g>

    """
}

fn tooltip(stall: Stall) -> Html {
  "<title>{lettering.isolate(stall.name)}: {change(stall)}</title>"
}

// The stall's own figures, which are never rounded.
fn change(stall: Stall) -> Text {
  both = "{amount.show(stall.before)} → {amount.show(stall.after)}"
  if stall.grew() {
    return "{both} (+{amount.show(Amount(stall.after - stall.before))})"
  }

  if stall.loss() > 0 { "{both} (−{amount.show(stall.loss())})" } else { both }
}

fn draw_goat(square: Mosaic, stalls: [Stall]) -> Html {
  patches: List<Html> = List.filled_by(stalls.size, at => {
    patch = square.lots[at].patch
    tiles = counted("patch", patch, palette.tint(at), stalls[at], "in the goat")
    Html.join([tiles, stones.scratch(patch.filter(cell => square.eye != cell), at, palette.white)])
  })

  body = square.lots.flat_map(lot => lot.patch)
  parted = seams.between(square.lots.map(lot => lot.patch))
  eye: Html = if square.eye is some(cell) {
    stall_index =
      square.lots.find_where(lot => lot.patch.has(cell)) else panic("the eye is on a tile")
    traces.eye(cell, stall_index, body.size, parted)
  } else {
    ""
  }

  """
    {traces.hoofprints(square.clearing, body)}
    <g class="goat">
    {stones.bed(body, palette.ink, 2.5)}
    {patches}{seams.draw(parted, square.eye)}
    {eye}
    </g>
    """
}

// A group of tiles that a reader can count. Pointing at it shows the answer, so whatever is painted
// over a tile has to let the pointer through.
fn counted(kind: Literal, cells: [Cell], color: Color, stall: Stall, fate: Str) -> Html {
  label = "{lettering.isolate(stall.name)}, {fate}"
  tiles: List<Html> = cells.map(cell => stones.tile(cell, color, 0.025))
  "<g class='{kind}'><title>{label}: {cells.size.with_noun("tile", "tiles")}</title>{tiles}</g>\n"
}
