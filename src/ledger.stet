// Which pieces the client has confirmed or has room for, and which link gets the credit for them.
import ./layout { Layout }
import ./protocol { Buffer, Refusal }

// This bounds the server's work and memory for a download, however large its buffer is.
const max_window = 1024

// The bytes that the client has confirmed on one link.
pub data Credit {
  useful: Size = 0,     // those that no link had confirmed before
  duplicate: Size = 0,  // the rest
}

pub type Ledger {
  pub readonly layout: Layout,
  pub readonly buffer: Buffer,
  // The first piece that hasn't been confirmed.
  pub readonly gap: Size = 0,
  // The size of each confirmed piece beyond the gap.
  early: Map<Size, Size> = Map(),
  pub readonly credits: List<Credit> = [],
}
  claim @gap <= @layout.piece_count and are_pieces_from(@layout, @gap + 1, @early)
  // The client always has room for the piece that it's waiting for.
  claim size_of(@layout, @gap) <= @buffer
  // The held bytes and the links' useful ones add up to exactly the bytes that the client has.
  claim @layout.held + @credits.sum(credit => credit.useful)
    == @layout.start(@gap) + @early.values().sum()

pub spec fn size_of(layout: Layout, piece: Size) -> Int {
  if piece < layout.piece_count { layout.start(piece + 1) - layout.start(piece) } else { 0 }
}

spec fn are_pieces_from(layout: Layout, first: Int, sizes: Map<Size, Size>) -> Bool {
  every piece, size in sizes {
    first <= piece < layout.piece_count and size == size_of(layout, piece)
  }
}

pub fn Ledger.new(file_size: Size, buffer: Buffer, held: Size = 0) -> Ledger {
  require held <= file_size

  Ledger { layout: Layout(file_size, buffer, held), buffer }
}

pub fn Ledger.add_link(edit self) { @credits.push(Credit {}) }

pub fn Ledger.is_confirmed(self, piece: Size) -> Bool { piece < @gap or @early.has(piece) }

pub fn Ledger.is_complete(self) -> Bool {
  claim result == every piece in 0..@layout.piece_count { @is_confirmed(piece) }
  claim if result {
    @layout.held + @credits.sum(credit => credit.useful) == @layout.file_size
  }

  prove not @is_confirmed(@gap)
  @gap == @layout.piece_count
}

// How many pieces may be out at once, counted from the gap. The file's last piece may be short, so
// it can fit where a full one wouldn't.
pub fn Ledger.window(self) -> Size {
  claim 1 <= result <= 1024
  claim result * @layout.piece_size <= @buffer or (result == 1 and @gap >= @layout.piece_count - 1)

  (@buffer / @layout.piece_size).clamp(1, max_window)
}

// The first piece that can't be sent yet, because the client has no room for it.
pub fn Ledger.window_end(self) -> Size {
  claim @layout.start(result) - @layout.start(@gap) <= @buffer

  // There's always room for the piece that the client is waiting for.
  claim @is_complete() or result > @gap

  min(@gap + @window(), @layout.piece_count)
}

// Pieces keep their size, so a buffer that can't hold the next one would stop the download.
pub fn Ledger.set_buffer(edit self, buffer: Buffer) fails Refusal {
  claim succeeds == every piece: Size { piece < @gap or size_of(@layout, piece) <= buffer }
  claim if fails {
    identical(self, old self)
  } else {
    identical(self, Ledger { ..old self, buffer })
  }

  if not @is_complete() and buffer < @layout.range(@gap).size() { fail Refusal.bad_buffer }
  @buffer = buffer
}

pub fn Ledger.confirm(edit self, link: Size, piece: Size) {
  require link < @credits.size and piece < @layout.piece_count

  claim every other: Size {
    @is_confirmed(other) == (other == piece or (old self).is_confirmed(other))
  }

  claim @layout == old @layout and @buffer == old @buffer
  claim @gap >= old @gap and @credits.size == old @credits.size

  // The first link to confirm a piece gets the credit, and any later copy is a duplicate.
  claim @credits[link].useful - (old @credits)[link].useful
    == if (old self).is_confirmed(piece) { 0 } else { size_of(@layout, piece) }
  claim @credits[link].duplicate - (old @credits)[link].duplicate
    == if (old self).is_confirmed(piece) { size_of(@layout, piece) } else { 0 }
  claim every other in 0..@credits.size {
    other == link or @credits[other] == (old @credits)[other]
  }

  size = @layout.range(piece).size()
  if @is_confirmed(piece) {
    @credits[link].duplicate += size
    return
  }

  @credits[link].useful += size
  @early[piece] = size
  @gap = close_gap(@layout, @gap, edit @early)
}

// Removes the pieces that follow on from `gap` without a hole, and returns the new gap.
fn close_gap(layout: Layout, gap: Size, edit early: Map<Size, Size>) -> Size {
  proved require gap <= layout.piece_count and are_pieces_from(layout, gap, early)
  claim gap <= result <= layout.piece_count and are_pieces_from(layout, result + 1, early)
  claim layout.start(result) + early.values().sum()
    == layout.start(gap) + (old early).values().sum()
  claim every piece: Size {
    (old early).has(piece) == (gap <= piece < result or early.has(piece))
  }

  var next = gap
  while early.has(next) {
    invariant gap <= next <= layout.piece_count and are_pieces_from(layout, next, early)
    invariant layout.start(next) + early.values().sum()
      == layout.start(gap) + (old early).values().sum()

    _ = early.swap_remove(next)
    next += 1
  }

  next
}
