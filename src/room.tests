test "an address gets only its share, and what it releases is free for any" {
  (north, south, east) = (Addr.v4(1), Addr.v4(2), Addr.v4(3))
  var room = Room.new(Limit { total: 3, per_address: 2 })
  expect room.reserve(north) and room.reserve(north) and not room.reserve(north)
  expect room.reserve(south) and not room.reserve(east)

  room.release(south)
  expect not room.reserve(north) and room.reserve(east)
  expect room.shares.keys() == [north, east]
}

test "an amount is reserved whole or not at all" {
  (north, south) = (Addr.v4(1), Addr.v4(2))
  var room = Room.new(Limit { total: 8, per_address: 5 })
  expect room.reserve(north, 4) and room.shortage(north, 2) == :own_share
  expect room.shortage(south, 5) == :total and not room.reserve(south, 5) and room.used == 4

  room.release(north, 1)
  expect room.reserve(south, 5) and room.used == 8
}
