// A canvas's pen, together with the dome that it's painting on.
import browser
import math { tau }
import ../flavors { Color }
import ./dome { Dome }
import ./point { Point }

pub data Brush { pen: CanvasRenderingContext2D, dome: Dome }

// Joins outlines on the sheet into one path in the picture.
pub fn Brush.path(self, outlines: [List<Point>]) -> Path2D {
  path = Path2D()
  for outline in outlines {
    for i, on_sheet in outline {
      at = @dome.project(on_sheet)
      if i == 0 { path.move_to(at.x, at.y) } else { path.line_to(at.x, at.y) }
    }

    path.close_path()
  }

  path
}

pub fn Brush.silhouette(self) -> Path2D { @path([@dome.outline()]) }

// `drop` moves the shape down the picture, to make a shadow or an edge.
pub fn Brush.fill(self, path: Path2D, color: Str, drop: F64 = 0.0) {
  @pen.translate(0, drop)
  @pen.fill_style = color
  @pen.fill(path)
  @pen.translate(0, -drop)
}

// A shadow and a lit edge give glaze some thickness.
pub fn Brush.fill_raised(self, path: Path2D, color: Color) {
  @fill(path, "rgb(60 15 25 / 0.22)", drop: 6.0)
  @fill(path, color.lighter(-13).css(), drop: 3.0)
  @fill(path, color.lighter(16).css(), drop: -1.5)
  @fill(path, color.css())
}

pub fn Brush.stroke(self, path: Path2D, color: Str, width: F64) {
  @pen.stroke_style = color
  @pen.line_width = width
  @pen.stroke(path)
}

pub fn Brush.clipped_to(self, path: Path2D, paint: fn()) {
  @pen.save()
  @pen.clip(path)
  paint()
  @pen.restore()
}

pub fn oval(center: Point, across: F64, down: F64, angle: F64 = 0.0) -> Path2D {
  path = Path2D()
  path.ellipse(center.x, center.y, across, down, angle, 0, tau)
  path
}
