// Cuts a job's copies into pieces that fit a register, and tracks which of them are in whose way.
//
// A piece is ready when no other piece still has to read its destination. Sets of a piece's bytes
// are counted from its first.

part proofs/graph

import ../machine { Signedness, Width, can_widen, max_width }
import ./address { Address, address_limit, content_above, floor, in_register, is_register }
import ./bits { Bits, only, shifted, span, widest_within }
import ./code { Step }
import ./runs { Job, Run, are_apart, goal, goal_of_each_run }

// A store goes from a register to the stack, and a relay from stack to stack, by way of a register.
// A fill goes from anywhere to a register.
pub type Route = store | relay | fill

pub data Piece {
  from: Address,
  to: Address,
  width: Width,
  route: Route,

  // If zeros or its sign come just after it, the width that takes those in too. They're written in
  // the same go if that can be done, and otherwise they're left until the copies are finished.
  full_width: Width,
  signedness: Signedness = :unsigned,
  is_widened: Bool = false,

  // Each byte that has yet to be copied is in one of these sets. An unread byte is still at its
  // source, and a held byte is at `held_at`, plus its position in the piece.
  unread: Bits,
  held: Bits = 0,
  held_at: Address = 0,

  // The bytes of the destination that another piece still has to read, and those that several do.
  // For each of the latter, the graph's `extra_readers` has a count, starting at `counts_at`.
  needed: Bits = 0,
  shared: Bits = 0,
  counts_at: Int = nobody,

  // How many other pieces still have to read the destination, and the xor of their positions, which
  // names the reader when there's only one.
  reader_count: Size = 0,
  readers_xor: Int = 0,

  // The first piece whose destination may overlap this one's source.
  first_target: Int = 0,

  // Whether it reads the destination of another piece.
  is_in_the_way: Bool = false,

  next_ready: Int = nobody,
}

const nobody = -1

pub fn Piece.unwritten(self) -> Bits { @unread | @held }

// The bytes of its destination that have been written.
fn Piece.written(self) -> Bits {
  claim every byte in 0..64 {
    if byte < @full_width and @has_written(@to + byte) { has_bit(result, byte) }
  }

  span(0, if @is_widened { @full_width } else { @width }) & ~@unwritten()
}

// Whether writing these bytes can widen it too.
pub fn Piece.can_widen(self, bytes: Bits) -> Bool {
  @full_width > @width and bytes == span(0, @width) and @needed == 0
}

// The step that would widen it, if its first byte were at `from`.
pub fn Piece.widening(self, from: Address) -> Step {
  Step { from: :widened(from, @width, @signedness), to: @to, width: @full_width }
}

// The `count` bytes from its first unread one on.
pub fn Piece.first_unread(self, count: Int) -> Bits { span(@unread.trailing_zeros(), count) }

// A fill that's in nobody's way is left until the end, so its register can be scratch till then.
pub fn Piece.is_late(self) -> Bool { @route == :fill and not @is_in_the_way }

pub type Graph {
  pub readonly runs: ProofOnly<List<Run>>,

  // In order of destination.
  pub readonly pieces: List<Piece>,

  extra_readers: List<Int> = [],

  // For each route, the start of a linked list of the pieces that are ready.
  ready: [Int; 3] = [nobody; 3],

  // How far `first_in_the_way` has searched, among the relays and among all of the pieces.
  relays_searched: Size = 0,
  pieces_searched: Size = 0,

  // Pieces that aren't ready, but may have some bytes that can be written. These are the ones in
  // `loosened`, and those from `pieces_examined` on.
  loosened: List<Int> = [],
  pieces_examined: Size = 0,

  // Finished pieces whose source another piece may want too.
  finished: List<Int> = [],
}
  claim are_cut_from(@runs, @progress())

pub fn Graph.new(job: Job, relay_width: Width) -> Graph {
  proved require are_apart(job.runs) and job.is_in_bounds()
  claim result.runs == job.runs and result.has_not_started()

  pieces = cut(job, relay_width)
  spec progress = pieces.map(piece => piece.progress())
  prove are_cut_from(job.runs, progress)

  var graph = Graph { runs: proof_only(job.runs), pieces }
  for index in 0..graph.pieces.size { graph.link(index) }

  for index in reverse 0..graph.pieces.size {
    if graph.pieces[index].needed == 0 { graph.add_ready(index) }
  }

  graph
}

fn cut(job: Job, relay_width: Width) -> List<Piece> {
  proved require are_apart(job.runs) and job.is_in_bounds()
  claim are_cut_up_to(job.runs, result, address_limit) and every piece in result { piece.is_new() }

  proof goal_of_each_run(job.runs)
  var pieces = List<Piece>()
  pieces.reserve(job.runs.size + 2)
  for index, run in job.runs {
    invariant are_cut_up_to(job.runs, pieces, job.runs.get(index)?.to else address_limit)

    :address(from) = run.from else {
      if job.widens and not pieces.is_empty() { pieces[pieces.size - 1].take_in(run) }
      continue
    }

    proof stays_on_one_side(job, run, from)
    route: Route = if is_register(run.to) {
      :fill
    } else if is_register(from) {
      :store
    } else {
      :relay
    }

    limit = if route == :relay { relay_width } else { max_width }
    var done = 0
    while done < run.width {
      invariant are_cut_up_to(job.runs, pieces, run.to + done)

      width = widest_within(min(run.width - done, limit))
      pieces.push(Piece {
        from: from + done,
        to: run.to + done,
        width,
        route: route,
        full_width: width,
        unread: span(0, width),
      })

      done += width
    }
  }

  pieces
}

// Makes a run a part of this piece's destination, if one instruction could write them both.
fn Piece.take_in(edit self, run: Run) {
  is_sign = run.from == :sign(@from + @width - 1)
  if not (is_sign or run.from == :constant(0)) { return }
  if run.to != @to + @width or not can_widen(@width, @width + run.width) { return }
  @full_width = @width + run.width
  @signedness = if is_sign { :signed } else { :unsigned }
}

// Marks the bytes that a piece reads in the destinations of the others.
fn Graph.link(edit self, index: Int) {
  proved require @has_not_started()
  claim @runs == old @runs and @has_not_started()

  from = @pieces[index].from
  end = from + @pieces[index].width
  bytes = @pieces[index].unread
  first = @pieces.partition_point(piece => piece.to + piece.full_width <= from)
  var is_in_the_way = false
  for at in first..@pieces.size {
    invariant @is_as_far_as(old self)

    edit target = @pieces[at]
    if target.to >= end { break }
    if at == index { continue }
    is_in_the_way = true
    overlap = target.bytes_at(from, bytes)
    var again = overlap & target.needed
    target.reader_count += 1
    target.readers_xor ^= index
    target.needed |= overlap
    target.shared |= again
    if again != 0 and target.counts_at == nobody {
      target.counts_at = @extra_readers.size
      @extra_readers.grow_by(target.full_width, 0)
    }

    while again != 0 {
      @extra_readers[target.counts_at + again.trailing_zeros()] += 1
      again &= again - 1
    }
  }

  spec linked = Piece { ..(old self).progress()[index], first_target: first, is_in_the_way }
  proof facts_of_piece(old self, index)
  proof one_piece_changes(@runs, (old self).progress(), index, linked)
  @pieces[index].first_target = first
  @pieces[index].is_in_the_way = is_in_the_way
  prove @progress() == (old self).progress().with_item_at(index, linked)
}

// The bytes of this piece's destination that are among `bytes`, which are counted from `start`.
fn Piece.bytes_at(self, start: Address, bytes: Bits) -> Bits {
  claim every byte in 0..64 {
    has_bit(result, byte) == (byte < @full_width and has_bit(bytes, @to + byte - start))
  }

  shifted(bytes, start - @to) & span(0, @full_width)
}

fn Piece.overlaps_itself(self) -> Bool { (@from - @to).abs() < @width }

// The bytes that can be written now, in one go. Those that the piece itself has to read are only
// free if they're read in the same go.
fn Piece.free_bytes(self) -> Bits {
  var free = @unwritten() & ~@needed
  if not @overlaps_itself() { return free }
  loop {
    blocked = free & @bytes_at(@from, @unread & ~free)
    if blocked == 0 { return free }
    free &= ~blocked
  }
}

// Records that the source of these bytes of a piece has been read, and may be overwritten.
//
// It panics if a piece had already overwritten them. That test doesn't use the counts of readers,
// so the proofs needn't cover those, or the order in which the pieces go.
pub fn Graph.mark_read(edit self, index: Int, bytes: Bits) {
  spec was = (old self).progress()[index]
  claim @has_changed(old self, index, was.unread & ~bytes, was.held, was.held_at)
  claim (old self).is_intact(index, bytes)

  from = @pieces[index].from
  end = from + @pieces[index].width
  unread = @pieces[index].unread & ~bytes
  proof facts_of_piece(self, index)
  proof unfold are_cut_from(@runs, @progress())
  for at in @pieces[index].first_target..@pieces.size {
    invariant @is_as_far_as(old self)

    // The pieces before the first target end below the source, and the rest so far passed the test.
    invariant every passed in (old self).progress()[..at] { passed.spares(was, bytes) }

    edit target = @pieces[at]
    if target.to >= end { break }
    overlap = target.bytes_at(from, bytes)
    if overlap & target.written() != 0 { panic("a source was overwritten before it was read") }
    prove (old self).progress()[at].spares(was, bytes)
    if at == index or overlap == 0 { continue }
    if target.bytes_at(from, unread) == 0 {
      target.reader_count -= 1
      target.readers_xor ^= index
    }

    var still_needed = overlap & target.shared
    target.needed &= ~overlap | still_needed
    while still_needed != 0 {
      byte = still_needed.trailing_zeros()
      @extra_readers[target.counts_at + byte] -= 1
      if @extra_readers[target.counts_at + byte] == 0 { target.shared &= ~only(byte) }
      still_needed &= still_needed - 1
    }

    // It may have been finished without the bytes that would widen it.
    if target.unwritten() == 0 { continue }
    if target.needed == 0 { @add_ready(at) } else { @loosened.push(at) }
  }

  prove every piece in (old self).progress() { piece.spares(was, bytes) }
  @set_progress(index, unread, @pieces[index].held, @pieces[index].held_at)
}

// Records that these bytes of a piece now have a copy, in which its first byte would be at `at`.
pub fn Graph.mark_held(edit self, index: Int, bytes: Bits, at: Address) {
  require @pieces[index].held == 0
  proved require every byte in 0..64 {
    if has_bit(bytes, byte) and @pieces.get(index) is some(piece) { has_bit(piece.unread, byte) }
  }

  claim @has_changed(old self, index, (old self).progress()[index].unread & ~bytes, bytes, at)
  claim (old self).is_intact(index, bytes)

  proof facts_of_piece(self, index)
  @mark_read(index, bytes)
  @set_progress(index, @pieces[index].unread, bytes, at)

  // It may have been in its own way.
  if @pieces[index].overlaps_itself() { @loosened.push(index) }
}

// Records that these bytes of a piece have gone from where they were held to their destination.
pub fn Graph.mark_delivered(edit self, index: Int, bytes: Bits) {
  spec was = (old self).progress()[index]
  claim @has_changed(old self, index, was.unread, was.held & ~bytes, was.held_at)

  @set_progress(index, @pieces[index].unread, @pieces[index].held & ~bytes, @pieces[index].held_at)
}

// Records that the bytes which widen a piece have been written.
pub fn Graph.mark_widened(edit self, index: Int) {
  proved require 0 <= index < @pieces.size
  spec widened = Piece { ..(old self).progress()[index], is_widened: true }
  claim @has_become(old self, index, widened)

  proof one_piece_changes(@runs, @progress(), index, widened)
  @pieces[index].is_widened = true
}

// Leaves out the runs that were written along with a piece that they widen.
pub fn Graph.without_widened(self, runs: [Run]) -> List<Run> {
  proved require are_apart(runs)
  claim are_apart(result) and every run in result { runs.has(run) }
  claim every run in runs { result.has(run) or @has_written_all_of(run) }

  var rest = List<Run>()
  for run in runs {
    if not @has_widened(run) { rest.push(run) }
  }

  rest
}

fn Graph.has_widened(self, run: Run) -> Bool {
  claim if result { @has_written_all_of(run) }

  index = @pieces.partition_point(piece => piece.to + piece.width < run.to)
  proof facts_of_piece(self, index)
  @pieces.get(index) is some(piece)
    and piece.is_widened
    and piece.to + piece.width == run.to
    and piece.to + piece.full_width == run.end()
}

fn Graph.set_progress(edit self, index: Int, unread: Bits, held: Bits, held_at: Address) {
  proved require 0 <= index < @pieces.size
  proved require every byte in 0..64 {
    Int(has_bit(unread, byte)) + Int(has_bit(held, byte)) <= Int(byte < @pieces[index].width)
  }

  claim @has_changed(old self, index, unread, held, held_at)

  spec changed = Piece { ..@progress()[index], unread, held, held_at }
  proof facts_of_piece(self, index)
  proof one_piece_changes(@runs, @progress(), index, changed)
  edit piece = @pieces[index]
  piece.unread = unread
  piece.held = held
  piece.held_at = held_at
  prove @progress() == (old self).progress().with_item_at(index, changed)
}

pub fn Graph.mark_finished(edit self, index: Int) {
  claim @is_as_far_as(old self)

  if @pieces[index].is_in_the_way and not @extra_readers.is_empty() { @finished.push(index) }
}

// Finds a piece that's in the way, and whose source has already been copied to some other
// destination. Returns it with the address of that copy, which it can read instead.
pub fn Graph.pop_copied(edit self) -> (Int, Address)? {
  claim @is_as_far_as(old self)
  claim if result is some((index, copy_at)) {
    0 <= index < @pieces.size
      and any done in 0..@pieces.size { @pieces[done].leaves_copy_for(@pieces[index], copy_at) }
  }

  loop {
    done = @pieces[try @finished.last()]
    for target in @pieces[done.first_target..] {
      if target.to >= done.from + done.width { break }
      if target.reader_count != 1 { continue }
      reader = @pieces[target.readers_xor]
      if done.has_copy_for(reader) {
        return (target.readers_xor, done.to + reader.from - done.from)
      }
    }

    _ = @finished.pop()
  }
}

fn Piece.has_copy_for(self, reader: Piece) -> Bool {
  require @unwritten() == 0

  // A store that read from the stack would become a relay, and need a register after all.
  if reader.held != 0 or (reader.route == :store and @route != :fill) { return false }
  @from <= reader.from and reader.from + reader.width <= @from + @width
}

// Finds a piece to break a cycle at. A relay is best, since it has to be loaded anyway.
pub fn Graph.first_in_the_way(edit self) -> Int? {
  claim @is_as_far_as(old self)

  while @pieces.get(@relays_searched) is some(piece) {
    if piece.route == :relay and piece.is_in_the_way and piece.unread != 0 {
      return @relays_searched
    }

    @relays_searched += 1
  }

  while @pieces.get(@pieces_searched) is some(piece) {
    if piece.is_in_the_way and piece.unread != 0 { return @pieces_searched }
    @pieces_searched += 1
  }

  none
}

// Finds the one piece that's still in the way of the piece that was last loosened. Parking that
// carries on with the same tangle, and makes a whole piece ready.
pub fn Graph.last_in_the_way(self) -> Int? {
  piece = @pieces[try @loosened.last()]
  if piece.reader_count != 1 or piece.is_late() { return none }
  if @pieces[piece.readers_xor].held == 0 { piece.readers_xor } else { none }
}

// When no piece is ready, finds one of which some bytes are, and returns it with those bytes.
pub fn Graph.pop_partly_ready(edit self) -> (Int, Bits)? {
  claim @is_as_far_as(old self)

  loop {
    index = @loosened.pop() else {
      if @pieces_examined == @pieces.size { return none }
      @pieces_examined += 1
      @pieces_examined - 1
    }

    piece = @pieces[index]
    free = piece.free_bytes()
    if free != 0 and not piece.is_late() { return (index, free) }
  }
}

fn Graph.add_ready(edit self, index: Int) {
  claim @is_as_far_as(old self)

  edit piece = @pieces[index]
  if piece.is_late() { return }
  piece.next_ready = @ready[Int(piece.route)]
  @ready[Int(piece.route)] = index
}

pub fn Graph.pop_ready(edit self, route: Route) -> Int? {
  claim @is_as_far_as(old self)

  index = @ready[Int(route)]
  if index == nobody { return none }
  @ready[Int(route)] = @pieces[index].next_ready
  index
}
