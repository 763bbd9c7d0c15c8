// The furniture that the tape can touch, drawn where the physics has it.
import ../noises { Noise, wobble }
import ../physics/cups { Cup }
import ../physics/room { Block }
import ../vector { Vector }
import ./brush { Brush }
import ./scenery { shadow }

const light_wood = "#c18f5c"
const wood = "#a5744a"
const dark_wood = "#6b472c"

pub fn draw(brush: Brush, heard: [Noise]) {
  draw_table(brush, room.table_top, wobble(heard, :teapot))
  draw_sideboard(brush, room.sideboard)
  draw_shelf(brush, room.shelf, wobble(heard, :books))
}

fn draw_table(brush: Brush, top: Block, rattle: F64) {
  width = top.right - top.left
  brush.oval(shadow, top.left + width / 2.0, 0.04, width * 0.56, 0.045)
  for x in [top.left + 0.17, top.right - 0.21] { brush.box(dark_wood, x, 0.08, 0.04, 0.6) }
  brush.box("#8a5e3a", top.left + 0.1, top.bottom - 0.07, width - 0.2, 0.07)
  for x in [top.left + 0.08, top.right - 0.135] {
    brush.box(wood, x, 0.0, 0.055, top.bottom, radius: 0.006)
  }

  brush.placed(
    Vector(top.left + 0.7, top.top + 0.08 * rattle.abs()),
    0.45 * rattle,
    () => draw_teapot(brush),
  )
  draw_board(brush, top)
}

fn draw_teapot(brush: Brush) {
  china = "#b9cfd0"
  brush.ring(china, Vector(0.09, 0.075), 0.038, 0.014)
  brush.line(china, [Vector(-0.06, 0.04), Vector(-0.125, 0.11)], 0.022)
  brush.oval(china, 0.0, 0.06, 0.085, 0.07)
  brush.disc("#4d7f9b", 0.0, 0.138, 0.013)
  brush.box("#4d7f9b", -0.083, 0.052, 0.166, 0.016)
}

fn draw_sideboard(brush: Brush, body: Block) {
  brush.box(dark_wood, body.left, 0.0, body.right - body.left, 0.1)
  brush.box(wood, body.left, 0.09, body.right - body.left, body.top - 0.12)
  for drawer in 0..3 {
    bottom = 0.13 + F64(drawer) * 0.235
    brush.box("#b58352", body.left + 0.05, bottom, 0.8, 0.21, radius: 0.01)
    for x in [0.25, 0.65] { brush.disc(dark_wood, body.left + x, bottom + 0.105, 0.016) }
  }

  draw_board(brush, Block { ..body, bottom: body.top - 0.05 })
}

fn draw_shelf(brush: Brush, board: Block, sway: F64) {
  covers = ["#a04f44", "#c9b99a", "#4d7f9b", "#56976a"]
  for book in 0..9 {
    height = 0.19 + F64(book * 3 % 4) * 0.025
    brush.placed(Vector(board.left + 0.5 + F64(book) * 0.06, board.top), 0.4 * sway, () => {
      brush.box(covers[book % 4], 0.0, 0.0, 0.054, height)
    })
  }

  for x in [board.left + 0.2, board.left + 0.85] {
    brush.box("#15191b", x, board.bottom - 0.14, 0.02, 0.14)
  }

  draw_board(brush, board)
}

fn draw_board(brush: Brush, board: Block) {
  Block { left, right, bottom, top } = board
  brush.box(light_wood, left, bottom, right - left, top - bottom, radius: 0.015)
}

pub fn draw_cup(brush: Brush, cup: Cup) {
  end = cups.height / 2.0
  brush.placed(cup.position, cup.angle, () => {
    brush.shape("#f1efe6", [(-0.04, -end), (0.04, -end), (0.028, end), (-0.028, end)])
    brush.shape("#d8392a", [(-0.036, -0.018), (0.036, -0.018), (0.032, 0.018), (-0.032, 0.018)])
  })
}
