// How the part of a file that the client lacks is cut into pieces, which are numbered from 0.
import ./protocol { Buffer }

// Small pieces let a slow link help, and large ones cost less. The aim is to have this many in the
// buffer, within the sizes below.
const pieces_per_buffer = 32
const small_piece_size = 1 << 10
const max_piece_size = 16 << 10

pub data Range { start: Size, end: Size } where start <= end

pub fn Range.size(self) -> Size { @end - @start }

pub type Layout {
  pub readonly file_size: Size,
  // How many bytes the client already had, from the file's start.
  pub readonly held: Size,
  pub readonly piece_size: Int where 1 <= it <= max_piece_size,
  pub readonly piece_count: Size,
}
  claim @held <= @file_size
  claim (@piece_count - 1) * @piece_size < @file_size - @held <= @piece_count * @piece_size

pub fn Layout.new(file_size: Size, buffer: Buffer, held: Size = 0) -> Layout {
  require held <= file_size
  claim result.file_size == file_size and result.held == held and result.piece_size <= buffer

  piece_size = min((buffer / pieces_per_buffer).clamp(small_piece_size, max_piece_size), buffer)
  Layout { file_size, held, piece_size, piece_count: (file_size - held).ceil_div(piece_size) }
}

// Where a piece starts. After the last piece, that's the end of the file.
pub fn Layout.start(self, piece: Size) -> Size {
  claim if piece == 0 { result == @held }
  claim if piece == @piece_count { result == @file_size }

  if piece < @piece_count { @held + piece * @piece_size } else { @file_size }
}

pub fn Layout.range(self, piece: Size) -> Range {
  require piece < @piece_count

  // The pieces cover all that isn't held, with no overlap and no hole.
  claim result.start == @start(piece) and result.end == @start(piece + 1)
  claim @held <= result.start < result.end <= @file_size

  Range { start: @start(piece), end: @start(piece + 1) }
}
