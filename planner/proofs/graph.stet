// How the pieces stand for the runs, and how far each has got.

part of graph

// A piece without what only decides its turn, which the proofs don't rely on.
pub spec fn Piece.progress(self) -> Piece {
  Piece {
    from: @from,
    to: @to,
    width: @width,
    route: @route,
    full_width: @full_width,
    signedness: @signedness,
    is_widened: @is_widened,
    unread: @unread,
    held: @held,
    held_at: @held_at,
    first_target: @first_target,
    is_in_the_way: @is_in_the_way,
  }
}

pub spec fn Graph.progress(self) -> [Piece] { @pieces.map(piece => piece.progress()) }

pub spec fn Piece.covers(self, at: Int) -> Bool { @to <= at < @to + @full_width }

pub spec fn Piece.has_written(self, at: Int) -> Bool {
  @covers(at)
    and not has_bit(@unread, at - @to)
    and not has_bit(@held, at - @to)
    and (@is_widened or at < @to + @width)
}

spec fn any_has_written(pieces: [Piece], at: Int) -> Bool {
  opaque
  any piece in pieces { piece.has_written(at) }
}

pub spec fn Graph.has_written(self, at: Int) -> Bool { any_has_written(@progress(), at) }

pub spec fn Graph.has_written_all_of(self, run: Run) -> Bool {
  every at in run.to..run.to + run.width { @has_written(at) }
}

// Whether no piece has overwritten the source of these bytes of a piece.
pub spec fn Graph.is_intact(self, index: Int, bytes: Bits) -> Bool {
  @progress().get(index) is some(reader) and every byte in 0..reader.width {
    if has_bit(bytes, byte) { not @has_written(reader.from + byte) }
  }
}

spec fn Piece.spares(self, reader: Piece, bytes: Bits) -> Bool {
  every at in reader.from..reader.from + reader.width {
    not (has_bit(bytes, at - reader.from) and @has_written(at))
  }
}

// Whether a piece is a part of a copy that the runs ask for.
pub spec fn Piece.is_from(self, runs: [Run]) -> Bool {
  0 <= @from
    and @from + @width < address_limit
    and 0 <= @to
    and @to + @full_width < address_limit
    and (@full_width == @width or can_widen(@width, @full_width))
    and (@route == :fill) == in_register(@to)
    and (@route == :relay) == (not in_register(@to) and not in_register(@from))
    and (every at in @to..@to + @width { goal(runs, at) == :original(@from + (at - @to)) })
    and (every at in @to + @width..@to + @full_width {
      goal(runs, at) == content_above(:original(@from + @width - 1), @signedness)
    })
    and every byte in 0..64 {
      Int(has_bit(@unread, byte)) + Int(has_bit(@held, byte)) <= Int(byte < @width)
    }
}

pub spec fn is_copied_to(runs: [Run], at: Int) -> Bool { goal(runs, at) is :original(_) }

// Whether the pieces are in order, and make up the runs' copies as far as `end`.
spec fn are_cut_up_to(runs: [Run], pieces: [Piece], end: Int) -> Bool {
  (every piece in pieces { piece.is_from(runs) and piece.to + piece.full_width <= end })
    and (every j in 0..pieces.size {
      every i in 0..j { pieces[i].to + pieces[i].full_width <= pieces[j].to }
    })
    and every at: Int {
      if at < end and is_copied_to(runs, at) {
        any piece in pieces { piece.covers(at) }
      }
    }
}

spec fn Piece.skips_no_target(self, pieces: [Piece]) -> Bool {
  before = @first_target - 1
  before == -1
    or (0 <= before < pieces.size and pieces[before].to + pieces[before].full_width <= @from)
}

spec fn are_cut_from(runs: [Run], pieces: [Piece]) -> Bool {
  opaque
  are_cut_up_to(runs, pieces, address_limit)
    and every piece in pieces { piece.skips_no_target(pieces) }
}

spec fn Piece.is_new(self) -> Bool {
  @first_target == 0
    and @held == 0
    and not @is_widened
    and every byte in 0..64 { has_bit(@unread, byte) == (byte < @width) }
}

pub spec fn Graph.has_not_started(self) -> Bool {
  every piece in @progress() {
    piece.held == 0
      and not piece.is_widened
      and every byte in 0..64 { has_bit(piece.unread, byte) == (byte < piece.width) }
  }
}

pub spec fn Graph.is_as_far_as(self, earlier: Graph) -> Bool {
  @runs == earlier.runs and @progress() == earlier.progress()
}

// Whether one piece has new sets of unread and held bytes, and nothing else has moved.
pub spec fn Graph.has_changed(
  self,
  earlier: Graph,
  index: Int,
  unread: Bits,
  held: Bits,
  held_at: Address,
) -> Bool {
  0 <= index < earlier.pieces.size
    and @has_become(earlier, index, Piece { ..earlier.progress()[index], unread, held, held_at })
}

pub spec fn Graph.has_become(self, earlier: Graph, index: Int, piece: Piece) -> Bool {
  0 <= index < earlier.pieces.size
    and @runs == earlier.runs
    and @progress() == earlier.progress().with_item_at(index, piece)
    and every at: Int {
      @has_written(at)
        == if piece.covers(at) { piece.has_written(at) } else { earlier.has_written(at) }
    }
}

proof fn one_piece_changes(runs: [Run], pieces: [Piece], index: Int, piece: Piece) {
  spec after = pieces.with_item_at(index, piece)

  require are_cut_from(runs, pieces), 0 <= index < pieces.size
  require piece.to == pieces[index].to, piece.full_width == pieces[index].full_width
  require piece.is_from(runs), piece.skips_no_target(pieces)

  claim are_cut_from(runs, after)
  claim every at: Int {
    any_has_written(after, at)
      == if piece.covers(at) { piece.has_written(at) } else { any_has_written(pieces, at) }
  }
}

pub proof fn facts_of_piece(graph: Graph, index: Int) {
  claim if graph.pieces.get(index) is some(piece) {
    graph.progress()[index] == piece.progress()
      and piece.is_from(graph.runs)
      and piece.skips_no_target(graph.progress())
      and every at in piece.to..piece.to + piece.full_width {
        graph.has_written(at) == piece.has_written(at)
      }
  }
}

// There's a gap between the registers and the stack, which no run crosses.
proof fn stays_on_one_side(job: Job, run: Run, from: Int) {
  require job.is_in_bounds(), 0 <= from < address_limit, 0 <= run.to < address_limit, run.width > 0
  require every at in run.to..run.to + run.width {
    goal(job.runs, at) == :original(from + (at - run.to))
  }

  claim in_register(run.to) == in_register(run.to + run.width - 1)
  claim in_register(from) == in_register(from + run.width - 1)

  for_to = run.to + min(run.width - 1, max(0, floor - 1 - run.to))
  for_from = run.to + min(run.width - 1, max(0, floor - 1 - from))
  prove goal(job.runs, for_to) != :unmoved and goal(job.runs, for_from) != :unmoved
}

pub proof fn only_copies_are_written(graph: Graph) {
  claim every at: Int {
    if graph.has_written(at) { goal(graph.runs, at) != :unmoved }
  }

  claim if graph.has_not_started() {
    every at: Int { not graph.has_written(at) }
  }

  claim if every piece in graph.progress() { piece.unread == 0 and piece.held == 0 } {
    every at in 0..address_limit {
      if is_copied_to(graph.runs, at) { graph.has_written(at) }
    }
  }
}

pub proof fn fills_come_first(graph: Graph) {
  spec pieces = graph.progress()
  claim every j in 0..pieces.size {
    every i in 0..j {
      if pieces[j].route == :fill { pieces[i].route == :fill }
    }
  }
}

// Whether this piece is finished, and has left a copy of all of another's source at `copy_at`.
pub spec fn Piece.leaves_copy_for(self, reader: Piece, copy_at: Int) -> Bool {
  @unread == 0
    and @held == 0
    and @from <= reader.from
    and reader.from + reader.width <= @from + @width
    and copy_at == @to + reader.from - @from
    and (reader.route != :store or @route == :fill)
}
