// The rock has hundreds of shapes, and only its light changes. So it's painted once by night and
// once by day, and each frame fades between the two.
import browser
import ./cavern
import ./shapes { Pen, height, left, prepare, top, width }

pub type Layer { night: HTMLCanvasElement, day: HTMLCanvasElement }

pub data Backdrop { pixel_width: Int, back: Layer, front: Layer }

pub fn Backdrop.new(canvas: HTMLCanvasElement) -> Backdrop {
  Backdrop {
    pixel_width: canvas.width,
    back: paint_layer(canvas, (pen, day) => cavern.draw_back(pen, day)),
    front: paint_layer(canvas, (pen, day) => cavern.draw_front(pen, day)),
  }
}

pub fn Backdrop.sheets(self) -> List<HTMLCanvasElement> {
  [@back.night, @back.day, @front.night, @front.day]
}

fn paint_layer(like: HTMLCanvasElement, paint: fn(Pen, F64)) -> Layer {
  Layer {
    night: paint_sheet(like, pen => paint(pen, 0.0)),
    day: paint_sheet(like, pen => paint(pen, 1.0)),
  }
}

fn paint_sheet(like: HTMLCanvasElement, paint: fn(Pen)) -> HTMLCanvasElement {
  sheet = document.create_element("canvas")
  sheet.width = like.width
  sheet.height = like.height
  if sheet.get_context("2d") is some(pen) {
    prepare(pen)
    paint(pen)
  }

  sheet
}

pub fn Layer.draw(self, pen: Pen, daylight: F64) {
  if daylight < 1.0 { pen.draw_image(@night, left, top, width, height) }
  pen.global_alpha = daylight
  pen.draw_image(@day, left, top, width, height)
  pen.global_alpha = 1
}
