import graph
import ./cellar { find_marks }

type Small = Int where 0 <= it <= 4

fn slime_of(picture: Str) -> Slime { Slime.new(find_marks(picture, 's')) }

fn blob_sizes(slime: Slime) -> List<Int> { slime.blobs().map(blob => Int(blob.size)).sorted() }

test "cells that share an edge are one blob, and those that share a corner aren't" {
  expect blob_sizes(slime_of("ss.\n.ss")) == [4]
  expect blob_sizes(slime_of("ss..\n..ss\n.s.s")) == [1, 2, 3]
  expect blob_sizes(slime_of("sss\ns.s\nsss")) == [8]
  expect blob_sizes(slime_of("...")).is_empty()
}

test "one cell's move can split a blob, and another's can merge it" {
  var slime = slime_of("sssss")
  slime.flow(Flow { from: Spot { x: 2, y: 0 }, to: Spot { x: 1, y: 1 } })
  expect blob_sizes(slime) == [2, 3]
  slime.flow(Flow { from: Spot { x: 0, y: 0 }, to: Spot { x: 2, y: 0 } })
  expect blob_sizes(slime) == [5]
}

test "the blobs are the components that a graph library finds" (points: List<(Small, Small)>) {
  slime = Slime.new(points.map(((x, y)) => Spot { x, y }))
  cells = slime.cells.keys()
  expect blob_sizes(slime).sum() == cells.size
  for blob in slime.blobs() {
    expect Set.of(blob) == graph.reachable([blob[0]], cell => {
      cells.filter(other => (other.x - cell.x).abs() + (other.y - cell.y).abs() == 1)
    })
  }
}
