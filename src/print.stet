// A print of a sheet, which is made a strip at a time so that the keys are read in between. It's
// given nothing but the sheet, so no window or terminal can change it.
import cores
import ./flow { Flow, history_of, traced_ink }
import ./paints { position, rgb_colors }
import ./paper { Paper }
import ./picture { batch_size, paint_batch }
import ./png
import ./sheet { Ink, Sheet }

// A strip rewinds about this many pixels through one flow each, which takes one core up to a tenth
// of a second. So a longer history has shorter strips, and Esc never waits long.
const work_in_a_strip = 10_000_000

// What else a pixel costs, counted in flows.
const work_in_a_pixel = 50

// The strips are frozen since the screen copies its state at every event.
pub type Print {
  pub readonly sheet: Sheet,
  // How many pixels have been painted, line by line from the top.
  pub readonly painted: Size = 0,
  strips: List<Frozen<List<u8>>> = [],
}
  claim @painted == joined(@strips).size and @painted <= @sheet.paper.shape.pixel_count()
  claim are_pixels_of(@sheet, joined(@strips))

spec fn joined(strips: [Frozen<List<u8>>]) -> [u8] {
  last = strips.last() else return []
  joined(strips[..strips.size - 1]) + last.value
}

// A pixel has the one ink that's at its center.
spec fn pixel_ink(flows: [Flow], paper: Paper, at: Size) -> Ink? {
  traced_ink(flows, paper.pixel_center(at % paper.shape.columns, at / paper.shape.columns))
}

// Returns whether these are the first pixels of the sheet's print, as positions in its palette.
spec fn are_pixels_of(sheet: Sheet, pixels: [u8]) -> Bool {
  pixels.size <= sheet.paper.shape.pixel_count() and every at in 0..pixels.size {
    pixels[at] == position(pixel_ink(history_of(sheet.moves), sheet.paper, at))
  }
}

pub fn Print.of(sheet: Sheet) -> Print {
  claim result.sheet == sheet

  Print { sheet }
}

pub fn Print.size(self) -> Size { @sheet.paper.shape.pixel_count() }

pub fn Print.is_done(self) -> Bool { @painted == @size() }

pub fn Print.paint_strip(edit self) {
  claim @sheet == old @sheet and (@painted > old @painted or @is_done())

  flows = flow.flows_of(@sheet.moves)
  affordable = work_in_a_strip / (flows.size + work_in_a_pixel)
  count = min(max(affordable, batch_size), @size() - @painted)
  @strips.push(Frozen.of(paint(flows, @sheet.paper, @painted, count)))
  @painted += count
}

// Returns `count` pixels, from `first` on.
fn paint(flows: [Flow], paper: Paper, first: Size, count: Size) -> List<u8> {
  require first + count <= paper.shape.pixel_count()

  claim result.size == count
  claim every at in 0..count { result[at] == position(pixel_ink(flows, paper, first + at)) }

  starts = List.filled_by(count.ceil_div(batch_size), batch => first + batch * batch_size)
  batches = cores.map(starts, start => {
    paint_batch(flows, paper.shape.columns, start, (x, y) => paper.pixel_center(x, y))
  })

  List.filled_by(count, at => u8(position(Ink.of(batches[at / batch_size][at % batch_size]))))
}

// Returns the print as a PNG file.
pub fn Print.encode(self) -> List<u8> {
  proved require @is_done()

  claim any png.encode(columns, lines, colors, pixels) returned file {
    file == result
      and columns == @sheet.paper.shape.columns
      and lines == @sheet.paper.shape.lines
      and colors == rgb_colors(@sheet.palette)
      and pixels.size == @size()
      and are_pixels_of(@sheet, pixels)
  }

  var pixels = List<u8>()
  for done, strip in @strips {
    invariant pixels == joined(@strips[..done])

    pixels.extend(strip.value)
  }

  shape = @sheet.paper.shape
  png.encode(shape.columns, shape.lines, rgb_colors(@sheet.palette), pixels)
}
