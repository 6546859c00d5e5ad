// Draws an awning, in long slabs that can't be mistaken for tiles, and the gold fringe.
import colors { Color }
import markup
import ./grid { Area, Cell }
import ./palette
import ./stones { pitch }

// The stripes fan out from the ridge, and each ends in a scallop just above the shadow.
pub fn draw(area: Area, tint: Color, has_fringe: Bool) -> Html {
  stripes = area.width / (3 + area.width / 30) / 2 * 2 + 3
  left = F64(area.x * pitch)
  width = F64(area.width * pitch)
  stripe = width / F64(stripes)
  ridge = F64(area.y * pitch) + 2.0
  hem = F64(area.bottom() * pitch) - 1.5
  sag = min(0.4 * stripe, 0.25 * (hem - ridge))
  eave = hem - sag - 0.14 * (hem - ridge)
  inset = min(0.45 * (eave - ridge), 0.1 * width)
  narrow = (width - 2.0 * inset) / F64(stripes)

  slabs: List<Html> = List.filled_by(stripes, i => {
    x = left + F64(i) * stripe
    top = left + inset + F64(i) * narrow
    cloth = if i % 2 == 0 { palette.lighten(tint, 0.07) } else { palette.white }
    flap = if has_fringe { palette.gold } else { palette.lighten(cloth, -0.05) }
    roof =
      "M{fixed(top)} {fixed(ridge)}h{fixed(narrow)}L{fixed(x + stripe)} {fixed(eave)}H{fixed(x)}z"
    valance = "M{fixed(x)} {fixed(eave)}h{fixed(stripe)}V{fixed(hem - sag)}a{fixed(stripe / 2.0)} {fixed(sag)} 0 0 1 -{fixed(stripe)} 0z"
    "<path d='{roof}' fill='{cloth}'/><path d='{valance}' fill='{flap}'/>"
  })

  "<g class='awning' stroke='{palette.lighten(tint, -0.25)}' stroke-linejoin='round'>{slabs}</g>"
}

// Hangs a tassel under each column of the shadow, or from the awning where there's no shadow.
pub fn fringe(shadow: Area, tiles: [Cell], depth: Int) -> Html {
  var hems = List.filled(shadow.width, shadow.y)
  for tile in tiles {
    hems[tile.x - shadow.x] = max(hems[tile.x - shadow.x], tile.y + 1)
  }

  var outline = ""
  for column, hem in hems {
    long = depth * pitch * (if column % 2 == 0 { 10 } else { 8 }) / 10
    outline.add(
      "M{(shadow.x + column) * pitch} {hem * pitch}h10v2.5h-3.5l2.5 {long - 7}l-4 4.5l-4 -4.5l2.5 -{long - 7}h-3.5z"
    )
  }

  edge = palette.lighten(palette.gold, -0.22)
  "<path class='fringe' d='{outline}' fill='{palette.gold}' stroke='{edge}' stroke-width='0.7'/>"
}

fn fixed(length: F64) -> Text { length.to_fixed(1) }
