// Where the tag goes. It's at the right of the picture, or the left if that's nearer to its line.
// It keeps out of any space that something else may need, so that it needn't dodge about.
import ../rules/best { Best }
import ../rules/night { Night }
import ../rules/pile { half_cube, top_of }
import ../rules/world { summit }
import ./inset { inset_area }
import ./inspector_figure
import ./lettering
import ./piles { outline_leftmost, outline_rightmost }
import ./scenery { ground_area }
import ./sheet { Area, Frame, Sheet }
import ./tally_marks { tally_areas }
import ./wombat_figure

// These are in the sheet's units. A narrow tag fits beside the pile on an upright phone.
pub table Shape | width: F64 | height: F64 {
  wide          | 78.0       | 31.0
  narrow        | 48.0       | 43.0
}

pub fn shape_for(sheet: Sheet) -> Shape {
  if sheet.width >= 460.0 * sheet.unit() { :wide } else { :narrow }
}

pub fn line_y(night: Night, best: Best) -> F64 { -night.world.rock.height - F64(best) }

// The result is in millimetres, like the frame, and includes the tag's margin.
pub fn place_tag(sheet: Sheet, frame: Frame, night: Night, best: Best) -> Area {
  unit = sheet.unit() / frame.scale
  (width, height) = (unit * shape_for(sheet).width, unit * shape_for(sheet).height)
  y = line_y(night, best)
  bottom = frame.top + frame.height
  taken = spaces_taken(frame, night, unit, is_line_below: y > bottom)

  // It's centred on the line if it can be, and otherwise rests against whatever is in its way.
  tops = [y - height / 2.0] + taken.flat_map(area => [area.top - height - 0.01, area.bottom])
  places = [frame.left + frame.width - width, frame.left].flat_map(left => tops.map(wanted => {
    top = max(min(wanted, bottom - height), frame.top)
    Area { left, top, right: left + width, bottom: top + height }
  }))

  nearest = places.min_by(place => {
    gap = max(max(place.top - y, y - place.bottom), 0.0)
    off_centre = (place.top + height / 2.0 - y).abs()
    (taken.count(area => area.overlaps(place)), gap, -place.left, off_centre)
  })

  nearest else panic("there's always a place to choose from")
}

// These go by the remembered pile, since a tag that kept clear of the real one would give it away.
fn spaces_taken(frame: Frame, night: Night, unit: F64, is_line_below: Bool) -> List<Area> {
  believed = night.last_belief().cubes
  rock = night.world.rock
  (x, top) = (F64(top_of(believed)), -summit(rock, believed.size))
  pile_edge = F64(max(believed.max() else 0, 0) + half_cube)

  // The bottom corner is worth having, though the wombat may pass over it as it rises.
  is_low = is_line_below or night.is_dawn()
  wombat_top = if is_low { wombat_figure.range.top } else { top - wombat_figure.headroom }

  // As it rises, it leans back over the rock.
  wombat = Area { ..wombat_figure.range, top: wombat_top, right: 0.0 }
  stone = Area { left: -rock.foot, top: -rock.height, right: rock.foot, bottom: 0.0 }
  pile = Area { left: -pile_edge, top, right: pile_edge, bottom: 0.0 }
  side_signs = lettering.side_signs.moved(x, top)
  centre_sign = lettering.centre_sign.moved(x, top)
  outline_and_sign = Area {
    left: outline_leftmost,
    top: centre_sign.top,
    right: max(centre_sign.right, outline_rightmost),
    bottom: top,
  }

  var taken: List<Area> = [wombat, stone, pile, side_signs, outline_and_sign, ground_area(frame)]
  if night.is_dawn() { taken.push(inspector_figure.range) }
  if inset_area(frame, night) is some(inset) { taken.push(inset) }
  taken + tally_areas(frame, unit)
}
