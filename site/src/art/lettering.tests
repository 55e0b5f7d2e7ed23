// Reads numbers off the canvas, by which of these shapes each mark is most like.
import test_tabs { BrowserTab, TestColor }
import ../page_helpers { color_of }
import ../rules/plane { Point, point }

const letters = "0123456789+"

const shapes: List<Text> = [
  ".###. ###.. ####. ####. ..##. ##### .#### ##### .###. .###. ..#..",
  "##.## ..#.. ...## ...## .###. ##... ##... ...## ##.## ##.## ..#..",
  "##.## ..#.. ...## ...## .#.#. ####. ####. ...#. ##.## ##.## ..#..",
  "##.## ..#.. ..##. .###. #..#. ...## ##.## ..##. .###. ##.## #####",
  "##.## ..#.. .##.. ...## ##### ...## ##.## ..#.. ##.## .#### ..#..",
  "##.## ..#.. ##... ...## ...#. ...## ##.## .##.. ##.## ...## ..#..",
  ".###. ##### ##### ####. ...#. ####. .###. .#... .###. ####. ..#..",
]

// `reach` is how far to look on each side of `center`. That has to be all ink or `ground`.
pub fn read(tab: BrowserTab, center: Point, reach: (Int, Int), ground: TestColor) -> Text {
  var text = "", mark = List<List<Bool>>()
  for x in -reach.0..=reach.0 {
    column = List.filled_by(2 * reach.1 + 1, y => {
      (color_of(tab, center + point(F64(x), F64(reach.1 - y))).g - ground.g).abs() > 90
    })

    if column.has(true) {
      mark.push(column)
    } else if not mark.is_empty() {
      text.push(likest_letter(mark))
      mark.clear()
    }
  }

  text
}

// A mark is a list of columns of pixels.
fn likest_letter(mark: [List<Bool>]) -> u8 {
  top = mark.filter_map(column => column.find(true)).min() else 0
  bottom = mark.filter_map(column => column.find_last_where(is_ink => is_ink)).max() else 0
  misses = List.filled_by(letters.size, letter => {
    var count = 0
    for x in 0..50 {
      for y in 0..70 {
        is_ink = mark[x * mark.size / 50][top + y * (bottom + 1 - top) / 70]
        if is_ink != (shapes[y / 10][letter * 6 + x / 10] == '#') { count += 1 }
      }
    }

    count
  })

  letters[misses.find(misses.min() else 0) else 0]
}
