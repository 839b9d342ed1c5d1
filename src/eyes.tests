// Reads a picture back off the screen, as a player sees it.
import extra/tui { Color, Frame }

// Returns whether each pixel is bright, by row and then column. There are two to a cell.
pub fn lit_pixels(frame: Frame) -> List<List<Bool>> {
  var lit = List<List<Bool>>()
  for runs in frame.runs() {
    var upper = List<Bool>(), lower = List<Bool>()
    for run in runs {
      (ink, paper) = (is_bright(run.style.color), is_bright(run.style.background))
      for glyph in run.text.chars {
        upper.push(if run.style.reverse or glyph is '█' | '▀' { ink } else { paper })
        lower.push(if run.style.reverse or glyph is '█' | '▄' { ink } else { paper })
      }
    }

    lit.extend([upper, lower])
  }

  lit
}

fn is_bright(color: Color) -> Bool {
  color is :rgb(red, green, blue) and max(red, max(green, blue)) >= 120
}
