// The state that all connections share: the rooms, who is in them, and what each client is told.
// A change runs on a copy, so if it fails or panics, the state stays as it was.
import shared_state { SharedState, Table, Tx, Visitor }
import ./command { Request }
import ./festival { Festival }
import ./outboxes { Outboxes }
import ./ribbon
import ./room { ClientId, Room }
import ./round { Move }
import ./view

const max_rooms_listed = 20

pub shared port Shared = SharedState<Hall>

data Seat { room: Text, name: Text }

// A room lasts only while someone is in it, so the limit on connections bounds all of this.
pub type Hall {
  pub outboxes: Outboxes = Outboxes(),
  seats: Table<ClientId, Seat> = Table(),
  rooms: Table<Text, Room> = Table(),
}

pub type Refusal = not_in_a_room | already_in_a_room

fn Hall.visit_tables(edit self, edit visitor: Visitor) {
  @outboxes.visit(edit visitor)
  @seats.visit(edit visitor)
  @rooms.visit(edit visitor)
}

pub fn new() -> SharedState<Hall> { shared_state.new(Hall {}, Hall.visit_tables) }

pub fn Hall.handle(edit self, edit tx: Tx, client: ClientId, request: Request) {
  match request {
    :rooms => @outboxes.tell(edit tx, client, @list_rooms())
    :join(room_name, name) => @join(edit tx, client, Seat { room: room_name, name })
    :leave => @leave(edit tx, client, @seat_of(client))
    :start => @start(edit tx, @seat_of(client))
    :look => @look(edit tx, client, @seat_of(client))
    :move(move) => @move(edit tx, client, @seat_of(client), move)
  }
}

pub fn Hall.disconnect(edit self, edit tx: Tx, client: ClientId) {
  if @seats.get(client) is some(seat) { @leave(edit tx, client, copy seat) }
  @outboxes.close(client)
}

fn Hall.seat_of(self, client: ClientId) -> Seat {
  @seats.get(client) else fail Refusal.not_in_a_room
}

fn Hall.list_rooms(self) -> Text {
  open = @rooms.keys_where((_, each) => each.has_space()).sorted()
  if open.is_empty() { return "No room is open. Make one with: join ROOM NAME" }

  var lines = open.first_items(max_rooms_listed).map(name => view.listing(name, @rooms.at(name)))
  if open.size > lines.size { lines.push("and {open.size - lines.size} more") }
  lines.join("\n")
}

fn Hall.join(edit self, edit tx: Tx, client: ClientId, seat: Seat) {
  if @seats.has(client) { fail Refusal.already_in_a_room }
  @rooms.get_or_insert(seat.room, Room()).join(client, seat.name)
  @seats.put(client, seat)
  @announce(
    edit tx,
    seat.room,
    "{seat.name} joined {view.listing(seat.room, @rooms.at(seat.room))}",
  )

  if @rooms.at(seat.room).is_playing() { @look(edit tx, client, seat) }
}

fn Hall.leave(edit self, edit tx: Tx, client: ClientId, seat: Seat) {
  @announce(edit tx, seat.room, "{seat.name} left.")
  @seats.remove(client)
  was_playing = @rooms.at(seat.room).is_playing()
  @rooms.at_to_edit(seat.room).leave(seat.name)
  if was_playing { @show_status(edit tx, seat.room) }
  if @rooms.at(seat.room).members.is_empty() { @rooms.remove(seat.room) }
}

fn Hall.start(edit self, edit tx: Tx, seat: Seat) {
  festival = Festival.all[Random.below(Festival.all.size)]
  @rooms.at_to_edit(seat.room).start(festival, ribbon.shuffled_deck())
  @announce(edit tx, seat.room, "{seat.name} dealt a round.")
  @show_board(edit tx, seat.room)
}

fn Hall.move(edit self, edit tx: Tx, client: ClientId, seat: Seat, move: Move) {
  moved = @rooms.at_to_edit(seat.room).move(seat.name, move)
  match moved {
    :redrafted => {
      @outboxes.tell(edit tx, client, view.workspace(@rooms.at(seat.room), seat.name))
    }
    :played(added) => {
      @announce(edit tx, seat.room, "{seat.name} played {ribbon.codes(added)}.")
      @show_board(edit tx, seat.room)
    }
    :drew(drawn) => {
      @announce(edit tx, seat.room, "{seat.name} drew a ribbon.")
      @outboxes.tell(edit tx, client, "You got {drawn.code()}.")
      @show_status(edit tx, seat.room)
    }
    :passed => {
      @announce(edit tx, seat.room, "{seat.name} passed, since the pile is empty.")
      @show_status(edit tx, seat.room)
    }
  }
}

fn Hall.look(edit self, edit tx: Tx, client: ClientId, seat: Seat) {
  @outboxes.tell(edit tx, client, view.board(@rooms.at(seat.room), seat.name))
}

fn Hall.show_board(edit self, edit tx: Tx, room_name: Str) {
  here = @rooms.at(room_name)
  for member in here.members {
    @outboxes.tell(edit tx, member.client, view.board(here, member.name))
  }
}

// The current player gets the whole board, and the others get just one line.
fn Hall.show_status(edit self, edit tx: Tx, room_name: Str) {
  here = @rooms.at(room_name)
  latest = here.round else panic("only a room with a round has a status")
  for member in here.members {
    is_up = here.is_playing() and member.name == latest.current().name
    message = if is_up { view.board(here, member.name) } else { view.status(here, member.name) }
    @outboxes.tell(edit tx, member.client, message)
  }
}

fn Hall.announce(edit self, edit tx: Tx, room_name: Str, message: Str) {
  for member in @rooms.at(room_name).members { @outboxes.tell(edit tx, member.client, message) }
}
