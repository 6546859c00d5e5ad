// Sets the stalls out in four bands around a clearing, in as small a square as it can find.
import ./grid { Area }

// Where a stall's parts go. From top to bottom, they're a sign, an awning, its shadow, and room for
// a fringe.
pub data StallAreas { sign: Area, awning: Area, shadow: Area, fringe: Area }

// The square runs from 0 to `side` both ways, and has the areas for each shadow, in the same order.
pub data Layout { side: Int, clearing: Area, stall_areas: List<StallAreas> }

// `shadows` has the number of tiles in each shadow, and `clearing` is the side of the open middle.
pub fn Layout.new(shadows: [Size], clearing: Size) -> Layout {
  claim result.stall_areas.size == shadows.size

  style = Style.suiting(shadows)
  largest_first =
    List.filled_by(shadows.size, at => (at, shadows[at])).sorted_by(((_, tiles)) => -tiles)
  var depth = style.narrowest
  loop {
    side = clearing + 2 * depth
    var bands = [
      Band { area: Area { x: 0, y: 0, width: side, height: depth } },
      Band { area: Area { x: 0, y: side - depth, width: side, height: depth } },
      Band { area: Area { x: 0, y: depth, width: depth, height: clearing } },
      Band { area: Area { x: side - depth, y: depth, width: depth, height: clearing } },
    ]

    if largest_first.all(((at, tiles)) => find_room(edit bands, at, tiles, style)) {
      placed = Map.of_pairs(bands.flat_map(band => band.spread_out(style)))
      stall_areas =
        List.filled_by(shadows.size, at => placed.get(at) else panic("every stall found room"))
      return Layout {
        side,
        clearing: Area { x: depth, y: depth, width: clearing, height: clearing },
        stall_areas,
      }
    }

    depth += 1 + depth / 50
  }
}

// The sizes that all the stalls share, in tiles.
data Style { sign: Int, narrowest: Int, margin: Int, fringe: Int }

// Shadows are a multiple of this wide, which makes them easier to count.
const width_step = 5

// Signs grow with the picture, so as to stay legible, unless it's large for having many stalls.
fn Style.suiting(shadows: [Size]) -> Style {
  tiles_per_dozen = shadows.sum() * 12 / max(shadows.size, 12)
  sign = 3 + tiles_per_dozen.isqrt() / 20
  Style {
    sign,
    narrowest: (3 * sign).round_up(width_step),
    margin: sign / 3 + 1,
    fringe: 1 + sign / 4,
  }
}

// The ground that a stall takes up, with its margin.
data Plot { stall_index: Int, width: Int, height: Int, awning: Int, shadow: Int }

fn Style.plot(self, stall_index: Int, tiles: Size, columns: Int) -> Plot {
  awning = @sign / 2 + 2 + columns / 15
  shadow = tiles.ceil_div(columns)
  Plot {
    stall_index,
    width: columns + 2 * @margin,
    height: @sign + awning + shadow + @fringe + @margin,
    awning,
    shadow,
  }
}

const ample_lines = 18

// A shadow is about twice as wide as it's deep, but gives a little to fit the area. A large one may
// stretch for as long as it keeps ample lines, or it would leave the other three sides deep and
// bare.
fn Style.plot_within(self, stall_index: Int, tiles: Size, area: Area) -> Plot? {
  natural = max((tiles * 9 / 5).isqrt().round_up(width_step), @narrowest)
  stretched = max(natural * 3 / 2, tiles / ample_lines)
  widest = min(area.width - 2 * @margin, stretched) / width_step * width_step
  if widest < max(natural * 2 / 3, @narrowest) { return none }
  for columns in min(natural, widest)..=widest by width_step {
    plot = @plot(stall_index, tiles, columns)
    if plot.height <= area.height { return plot }
  }

  none
}

fn Style.stall_areas(self, plot: Plot, left: Int, top: Int) -> StallAreas {
  sign = Area {
    x: left + @margin,
    y: top + @margin / 2,
    width: plot.width - 2 * @margin,
    height: @sign,
  }

  awning = Area { ..sign, y: sign.bottom(), height: plot.awning }
  shadow = Area { ..sign, y: awning.bottom(), height: plot.shadow }
  StallAreas { sign, awning, shadow, fringe: Area { ..sign, y: shadow.bottom(), height: @fringe } }
}

// A band is filled with lanes of plots, one below another. Only the last lane is still open.
data Band { area: Area, lanes: List<Lane> = [], depth_used: Int = 0, ground_used: Int = 0 }
data Lane { plots: List<Plot> = [], width: Int = 0, height: Int = 0 }

// Tries the emptiest band first, so that the stalls surround the clearing.
fn find_room(edit bands: [Band], stall_index: Int, tiles: Size, style: Style) -> Bool {
  order = List.filled_by(bands.size, i => i).sorted_by(i => bands[i].fullness())
  order.any(i => bands[i].add(stall_index, tiles, style))
}

fn Band.fullness(self) -> F64 { F64(@ground_used) / F64(@area.width * @area.height) }

// Returns false if there's no room.
fn Band.add(edit self, stall_index: Int, tiles: Size, style: Style) -> Bool {
  depth_left = @area.height - @depth_used
  if @lanes.last() is some(lane) {
    beside = Area { ..@area, width: @area.width - lane.width, height: lane.height + depth_left }
    if style.plot_within(stall_index, tiles, beside) is some(plot) {
      @extend_lane(plot)
      return true
    }
  }

  plot =
    style.plot_within(stall_index, tiles, Area { ..@area, height: depth_left }) else return false
  @lanes.push(Lane {})
  @extend_lane(plot)
  true
}

fn Band.extend_lane(edit self, plot: Plot) {
  edit lane = @lanes[@lanes.size - 1]
  @depth_used += max(plot.height - lane.height, 0)
  @ground_used += plot.width * plot.height
  lane.height = max(lane.height, plot.height)
  lane.width += plot.width
  lane.plots.push(plot)
}

// Shares the spare ground evenly between the lanes, and between the plots in each.
fn Band.spread_out(self, style: Style) -> List<(Int, StallAreas)> {
  var placed = List<(Int, StallAreas)>(), top = @area.y
  for i, lane in @lanes {
    y = top + spare_before(i, @lanes.size, @area.height - @depth_used)
    var left = @area.x
    for j, plot in lane.plots.sorted_by(each => each.stall_index) {
      x = left + spare_before(j, lane.plots.size, @area.width - lane.width)
      placed.push((plot.stall_index, style.stall_areas(plot, x, y)))
      left += plot.width
    }

    top += lane.height
  }

  placed
}

fn spare_before(index: Int, count: Int, spare: Int) -> Int { spare * (2 * index + 1) / (2 * count) }
