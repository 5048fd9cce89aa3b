// This saves the whole note as a file, however much of it the pen has got through.
import browser
import ./desk
import ./layout { card_width, inches_high, inches_wide }
import ./print_size { dots_per_inch, with_resolution }
import ./stationery { Picture }

const png_width = inches_wide * dots_per_inch
const png_height = inches_high * dots_per_inch

// A disk takes names of up to 255 bytes, and Chromium drops a download whose name is longer.
const longest_guest = 200

// A card of a stack goes by its number and its first cell.
fn file_stem() -> Text {
  number = ((desk.card else return "note") + 1).zero_pad(3)
  guest = desk.guest else ""
  if guest.is_empty() { number } else { "{number}-{guest.first_bytes(longest_guest)}" }
}

pub fn save_svg() {
  picture = Picture.of(desk.note else return, desk.stationery)
  Files.download(File([picture.svg()], "{file_stem()}.svg", type: "image/svg+xml"))
}

pub action save_png() {
  skip if running

  picture = Picture.of(desk.note else return, desk.stationery)
  name = "{file_stem()}.png"
  canvas = OffscreenCanvas(png_width, png_height)
  paint(canvas.get_context("2d") else panic("a new canvas has no 2D context"), picture)
  blob = await canvas.convert_to_blob(type: "image/png")
  png = (await blob.array_buffer()).list()
  Files.download(Files.from_bytes(name, "image/png", with_resolution(png)))
}

fn paint(brush: OffscreenCanvasRenderingContext2D, picture: Picture) {
  if picture.stationery != :bare {
    brush.fill_style = picture.stationery.paper
    brush.fill_rect(0, 0, png_width, png_height)
  }

  scale = F64(png_width) / F64(card_width)
  brush.scale(scale, scale)
  brush.stroke_style = picture.stationery.ink
  brush.fill_style = picture.stationery.ink
  brush.line_width = picture.nib
  brush.line_cap = :round
  brush.line_join = :round
  brush.stroke(Path2D(picture.lines))
  brush.fill(Path2D(picture.swells))
}
