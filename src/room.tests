fn seat(writer: Name, id: u8 = 0) -> Seat { Seat { document: "plan", writer, id: [id] } }

test "a full room still lets in a writer whose old connection is there" {
  var room = Room.new(Frozen.of(Sheet.new()))
  for number in 0..256 { room.enter(seat("writer {number}")) }
  expect room.enter(seat("newcomer")) fails Refusal.full

  room.enter(seat("writer 7", 1))
  room.leave(seat("writer 7", 0))
  expect room.has(seat("writer 7", 1)) and not room.has(seat("writer 7", 0))
}
