// The state that all connections share: the rooms, who is in them, and what each client is told.
// A change runs on a copy, so if it fails or panics, the state stays as it was.
import shared_state { SharedState, Table, Tx, Visitor }
import ./command { Request }
import ./outboxes { Outboxes }
import ./room { ClientId, Room }
import ./view

const max_rooms_listed = 20

pub shared port Shared = SharedState<Hall>

data Seat { room: Text, name: Text }

// A room lasts only while someone is in it, so the limit on connections bounds all of this.
pub type Hall {
  pub outboxes: Outboxes = Outboxes(),
  seats: Table<ClientId, Seat> = Table(),
  rooms: Table<Text, Room> = Table(),
}

pub type Refusal = not_in_a_room | already_in_a_room

fn Hall.visit_tables(edit self, edit visitor: Visitor) {
  @outboxes.visit(edit visitor)
  @seats.visit(edit visitor)
  @rooms.visit(edit visitor)
}

pub fn new() -> SharedState<Hall> { shared_state.new(Hall {}, Hall.visit_tables) }

pub fn Hall.handle(edit self, edit tx: Tx, client: ClientId, request: Request) {
  match request {
    :rooms => @outboxes.tell(edit tx, client, @list_rooms())
    :join(room_name, name) => @join(edit tx, client, Seat { room: room_name, name })
    :leave => @leave(edit tx, client, @seat_of(client))
  }
}

pub fn Hall.disconnect(edit self, edit tx: Tx, client: ClientId) {
  if @seats.get(client) is some(seat) { @leave(edit tx, client, copy seat) }
  @outboxes.close(client)
}

fn Hall.seat_of(self, client: ClientId) -> Seat {
  @seats.get(client) else fail Refusal.not_in_a_room
}

fn Hall.list_rooms(self) -> Text {
  open = @rooms.keys_where((_, each) => each.has_space()).sorted()
  if open.is_empty() { return "No room is open. Make one with: join ROOM NAME" }

  var lines = open.first_items(max_rooms_listed).map(name => view.listing(name, @rooms.at(name)))
  if open.size > lines.size { lines.push("and {open.size - lines.size} more") }
  lines.join("\n")
}

fn Hall.join(edit self, edit tx: Tx, client: ClientId, seat: Seat) {
  if @seats.has(client) { fail Refusal.already_in_a_room }
  @rooms.get_or_insert(seat.room, Room()).join(client, seat.name)
  @seats.put(client, seat)
  @announce(
    edit tx,
    seat.room,
    "{seat.name} joined {view.listing(seat.room, @rooms.at(seat.room))}",
  )
}

fn Hall.leave(edit self, edit tx: Tx, client: ClientId, seat: Seat) {
  @announce(edit tx, seat.room, "{seat.name} left.")
  @seats.remove(client)
  @rooms.at_to_edit(seat.room).leave(seat.name)
  if @rooms.at(seat.room).members.is_empty() { @rooms.remove(seat.room) }
}

fn Hall.announce(edit self, edit tx: Tx, room_name: Str, message: Str) {
  for member in @rooms.at(room_name).members { @outboxes.tell(edit tx, member.client, message) }
}
