// The slime is a set of cells. Blobs aren't stored, but are worked out from which cells touch, so
// splitting and merging are only what happens when a cell moves.
import ./grid { Direction, Spot, touches }

pub type Slime { pub readonly cells: Set<Spot> }

// One cell leaves `from` and wells up at `to`.
pub data Flow { from: Spot, to: Spot }

pub fn Slime.new(cells: [Spot]) -> Slime { Slime { cells: Set.of(cells) } }

pub fn Slime.has(self, spot: Spot) -> Bool { @cells.has(spot) }

// The cells that share an edge with this spot.
pub fn Slime.neighbors(self, spot: Spot) -> List<Spot> {
  claim every cell in result { @has(cell) and touches(spot, cell) }
  claim every cell in @cells {
    if touches(spot, cell) { result.has(cell) }
  }

  Direction.all.map(direction => spot.step(direction)).filter(cell => @has(cell))
}

// This is the only way that the slime changes.
pub fn Slime.flow(edit self, flow: Flow) {
  // The first is checked as the code runs, which covers the tests' calls, since nothing proves
  // those. The second makes each caller in the game prove that the check can't fail.
  require @has(flow.from) and not @has(flow.to)
  proved require @has(flow.from) and not @has(flow.to)

  claim @cells.size == old @cells.size
  claim @follows(old self, flow)

  @cells.swap_remove(flow.from)
  @cells.add(flow.to)
}

// Whether this is what one flow makes of an earlier slime.
pub spec fn Slime.follows(self, earlier: Slime, flow: Flow) -> Bool {
  every spot: Spot {
    @has(spot) == (spot == flow.to or (spot != flow.from and earlier.has(spot)))
  }
}

// Whether a spot would be slime after these flows.
pub spec fn Slime.has_after(self, flows: [Flow], spot: Spot) -> Bool {
  last = flows.last() else return @has(spot)
  spot == last.to or (spot != last.from and @has_after(flows[..flows.size - 1], spot))
}

// Made in order, each of these flows takes a cell that's there to a spot that's free.
pub spec fn Slime.can_make(self, flows: [Flow]) -> Bool {
  every i, flow in flows {
    @has_after(flows[..i], flow.from) and not @has_after(flows[..i], flow.to)
  }
}

// Each cell after the first touches an earlier one, so a chain joins it to the first.
pub spec fn is_joined(blob: [Spot]) -> Bool {
  every i in 1..blob.size {
    any j in 0..i { touches(blob[j], blob[i]) }
  }
}

pub spec fn has_no_repeats(blob: [Spot]) -> Bool {
  every i in 0..blob.size {
    every j in 0..i { blob[j] != blob[i] }
  }
}

// Returns the cells of the blob that covers `start`, nearest first, or nothing if none does.
pub fn Slime.blob_at(self, start: Spot) -> List<Spot> {
  claim if @has(start) { result.first() == start } else { result.is_empty() }
  claim every cell in result { @has(cell) }
  claim is_joined(result) and has_no_repeats(result)
  claim @is_closed(result)

  if not @has(start) { return [] }
  var blob: List<Spot> = [start], done = 0
  while done < blob.size {
    // A cell is done once all the slime that touches it is in the blob.
    invariant every i in 0..done {
      every other: Spot {
        if @has(other) and touches(blob[i], other) { blob.has(other) }
      }
    }

    cell = blob[done]
    @join(edit blob, done, cell.step(:up))
    @join(edit blob, done, cell.step(:down))
    @join(edit blob, done, cell.step(:left))
    @join(edit blob, done, cell.step(:right))
    done += 1
  }

  blob
}

// Adds a neighbor of `blob[beside]`, if it's slime and isn't there yet.
fn Slime.join(self, edit blob: List<Spot>, beside: Size, neighbor: Spot) {
  require beside < blob.size
  proved require touches(blob[beside], neighbor)
  proved require is_joined(blob) and has_no_repeats(blob)

  claim is_joined(blob) and has_no_repeats(blob)
  claim blob == old blob or (@has(neighbor) and blob == old blob + [neighbor])
  claim if @has(neighbor) { blob.has(neighbor) }

  if @has(neighbor) and not blob.has(neighbor) { blob.push(neighbor) }
}

// The cells are one whole blob: they're slime, chains join them, and no other slime touches them.
pub spec fn Slime.is_blob(self, blob: [Spot]) -> Bool {
  blob.size > 0
    and blob.all(cell => @has(cell))
    and is_joined(blob)
    and has_no_repeats(blob)
    and @is_closed(blob)
}

// No slime touches these cells without being one of them.
pub spec fn Slime.is_closed(self, cells: [Spot]) -> Bool {
  every cell in cells {
    every other: Spot {
      if @has(other) and touches(cell, other) { cells.has(other) }
    }
  }
}

// A blob lies all inside a closed group of cells, or all outside it.
pub proof fn Slime.all_or_none(self, blob: [Spot], group: [Spot]) {
  require @is_blob(blob) and @is_closed(group)

  claim every cell in blob { group.has(cell) == group.has(blob[0]) }
}

pub fn Slime.blobs(self) -> List<List<Spot>> {
  claim every blob in result { @is_blob(blob) }

  // Each cell is in one of them, and in only one.
  claim every cell in @cells { result.any(blob => blob.has(cell)) }
  claim every i in 0..result.size {
    every j in 0..i { result[i].all(cell => not result[j].has(cell)) }
  }

  var blobs = List<List<Spot>>(), seen = Set<Spot>()
  for cell in @cells {
    invariant every blob in blobs { @is_blob(blob) }
    invariant every spot: Spot { seen.has(spot) == blobs.any(blob => blob.has(spot)) }
    invariant every spot in @cells { _rest.has(spot) or seen.has(spot) }
    invariant every i in 0..blobs.size {
      every j in 0..i { blobs[i].all(spot => not blobs[j].has(spot)) }
    }

    if seen.has(cell) { continue }
    blob = @blob_at(cell)
    prove every earlier in blobs { blob.all(spot => not earlier.has(spot)) } by {
      @all_or_none(blob, earlier)
    }

    seen.extend(blob)
    blobs.push(blob)
  }

  blobs
}
