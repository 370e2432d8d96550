// Two nodes that want the same spot share it, and one that has room gets its wish.
expect pack([2.0, 2.0, 5.0], [1.0, 1.0, 1.0], 6.0) == [1.5, 2.5, 5.0]

// Nobody leaves the room.
expect pack([-4.0, 9.0], [1.0, 1.0], 3.0) == [0.5, 2.5]

test "crossed links are untangled" {
  arrangement = arrange([
    Node { column: 0, height: 1.0, behind: [3] },
    Node { column: 0, height: 1.0, behind: [2] },
    Node { column: 1, height: 1.0, ahead: [1] },
    Node { column: 1, height: 1.0, ahead: [0] },
  ])
  expect arrangement == Arrangement { middles: [0.5, 1.5, 1.5, 0.5], height: 2.0 }
}
