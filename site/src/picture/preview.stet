// Marks what the word in the field would do.
import browser
import ../flavors { Color }
import ../game { Pour }
import ./brush { Brush }
import ./shapes
import ./streams
import ./sugar { faces }

// The tiles only take the glaze's color if the pour would count. Until then, they're outlined.
pub fn paint(brush: Brush, pour: Pour, color: Color) {
  links = streams.links(brush.dome, pour)
  crossed = faces(brush, links.map(link => link.tile).filter(tile => not pour.fresh.has(tile)))
  brush.stroke(crossed, "rgb(255 255 255 / 0.9)", 3.0)

  fresh = faces(brush, pour.fresh)
  if pour.refusal() is none {
    brush.fill(fresh, color.pale().css())
  } else {
    brush.pen.set_line_dash([11, 7])
  }

  brush.stroke(fresh, color.lighter(-4).css(), 5.0)
  brush.pen.set_line_dash(List<F64>())

  // A stream that starts on glaze is already there, and needs no arrow to lead into it.
  moves = links.filter(link => link.step > 0 or pour.fresh.has(link.tile))
  arrows = brush.path(moves.map(link => shapes.arrow(link.from, link.to)))
  brush.stroke(arrows, "white", 5.0)
  brush.fill(arrows, color.lighter(-8).css())
}
