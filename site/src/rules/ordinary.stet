// The ordinary test, whose pieces are placed by hand. Moving one would rewrite saved games.
import ./course { Course }
import ./layout { Layout, finish_mat, start_mat }
import ./piece { Piece }

pub const ordinary_test = Course {
  number: none,
  borrowed: Layout(borrowed_pieces, []),
  returned: Layout(returned_pieces, []),
  charged: Layout(charged_pieces, []),
}

const borrowed_pieces: List<Piece> = [
  start_mat,
  Piece(:mat, 530, 330),
  Piece(:hoop, 790, 460),
  Piece(:mat, 820, 220),
  Piece(:bench, 1090, 360),
  Piece(:hoop, 1340, 170),
  Piece(:mat, 1400, 410),
  Piece(:vault, 1630, 260),
  Piece(:hoop, 1880, 440),
  Piece(:bench, 1920, 230),
  finish_mat,
]

const returned_pieces: List<Piece> = [
  start_mat,
  Piece(:mat, 530, 270),
  Piece(:hoop, 790, 150),
  Piece(:bench, 820, 390),
  Piece(:drum, 1070, 220),
  Piece(:hoop, 1250, 460),
  Piece(:vault, 1350, 200),
  Piece(:drum, 1540, 410),
  Piece(:hoop, 1720, 170),
  Piece(:vault, 1820, 420),
  Piece(:drum, 1990, 220),
  finish_mat,
]

const charged_pieces: List<Piece> = [
  start_mat,
  Piece(:hoop, 500, 150),
  Piece(:vault, 520, 410),
  Piece(:charged, 770, 290),
  Piece(:hoop, 1030, 460),
  Piece(:bench, 1080, 190),
  Piece(:drum, 1320, 390),
  Piece(:charged, 1600, 290),
  Piece(:hoop, 1870, 140),
  Piece(:vault, 1900, 400),
  finish_mat,
]
