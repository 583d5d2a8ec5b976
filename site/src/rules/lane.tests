// Cell 7 is the stiffest, and cell 0 keeps up with the plasma.
fn slow_cell_ahead(entrance: End) -> Lane {
  var lane = Lane(100_000, 3000)
  if lane.room(entrance) >= 5000 { lane.enter(entrance, 7, 4, 5000) }
  if lane.room(entrance) >= 0 { lane.enter(entrance, 0, 2, 0) }
  lane
}

test "a quick cell catches up with a slow one, and stays behind it" {
  var lane = slow_cell_ahead(:inlet)
  for _ in 0..100 { lane.advance(:outlet, 640) }
  expect lane.cells.map(cell => (cell.id, cell.at)) == [(0, 59_000), (7, 62_000)]
}

test "the same happens when the blood runs backward" {
  var lane = slow_cell_ahead(:outlet)
  for _ in 0..100 { lane.advance(:inlet, 640) }
  expect lane.cells.map(cell => (cell.id, cell.at)) == [(7, 38_000), (0, 41_000)]
}

test "cells queue at the far end, and leave in the order that they came" {
  entrance = each(End.inlet, End.outlet)
  exit = entrance.opposite()
  var lane = slow_cell_ahead(entrance)
  expect lane.room(entrance) == -3000
  for _ in 0..500 { lane.advance(exit, 640) }
  expect lane.room(exit) == -3640
  expect lane.leave(exit).id == 7
  expect lane.leave(exit).id == 0
  expect lane.room(exit) == 100_000
}

test "a lane is held up by the plasma that runs past a waiting cell, until that one leaves" {
  var lane = Lane(10_000, 3000)
  lane.enter(:inlet, 0, 4, 9500)
  for held_up in [0, 640, 1280] {
    lane.advance(:outlet, 640)
    expect lane.held_up == held_up
  }

  _ = lane.leave(:outlet)
  expect lane.held_up == 0
}

test "a waiting cell isn't pulled back when the flow slackens" {
  entrance = each(End.inlet, End.outlet)
  var lane = slow_cell_ahead(entrance)
  for _ in 0..500 { lane.advance(entrance.opposite(), 640) }
  before = copy lane.cells
  lane.advance(entrance.opposite(), 10)
  expect lane.cells == before
}
