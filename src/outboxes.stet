// What each client has yet to be sent. Only a client's own task writes to its socket, so one that
// reads slowly doesn't hold up a game.
import shared_state { Table, Tx, Visitor }
import tasks
import ./room { ClientId }

const max_outbox_size = 64 << 10  // A client that falls further behind than this is disconnected.
const output_added = tasks.Notify.new()

// If `is_last` is set, the connection ends once the text is sent.
pub data Outbox { text: Text = "", is_last: Bool = false }

pub table Dismissal | goodbye: Str {
  quit              | "Goodbye.\n"
  behind            | "Goodbye: you fell too far behind.\n"
  replaced          | "Goodbye: your seat was resumed elsewhere.\n"
}

pub type Outboxes { by_client: Table<ClientId, Outbox> = Table(), last_client: ClientId = 0 }

pub fn Outboxes.new() -> Outboxes { Outboxes {} }

pub fn Outboxes.visit(edit self, edit visitor: Visitor) { @by_client.visit(edit visitor) }

pub fn wake_key(client: ClientId) -> tasks.Notify { output_added.derive(client) }

pub fn Outboxes.open(edit self) -> ClientId {
  @last_client += 1
  @by_client.put(@last_client, Outbox {})
  @last_client
}

pub fn Outboxes.close(edit self, client: ClientId) { @by_client.remove(client) }

pub fn Outboxes.tell(edit self, edit tx: Tx, client: ClientId, message: Str) {
  edit outbox = @by_client.at_to_edit(client)
  if outbox.is_last { return }
  if outbox.text.size + message.size > max_outbox_size { return @dismiss(edit tx, client, :behind) }
  outbox.text.add("{message}\n")
  tx.wake_all(wake_key(client))
}

// Ends the connection, once it has been sent what it's owed and a goodbye.
pub fn Outboxes.dismiss(edit self, edit tx: Tx, client: ClientId, why: Dismissal) {
  edit outbox = @by_client.at_to_edit(client)
  if outbox.is_last { return }
  outbox.is_last = true
  outbox.text.add(why.goodbye)
  tx.wake_all(wake_key(client))
}

pub fn Outboxes.is_dismissed(self, client: ClientId) -> Bool { @by_client.at(client).is_last }

pub fn Outboxes.has_output(self, client: ClientId) -> Bool { @by_client.at(client).text != "" }

pub fn Outboxes.collect(edit self, client: ClientId) -> Outbox {
  replace(edit @by_client.at_to_edit(client), Outbox {})
}

test "an outbox that's never collected stops growing" {
  var outboxes = Outboxes(), tx = Tx.for_test()
  client = outboxes.open()
  for _ in 0..100 { outboxes.tell(edit tx, client, "x".repeat(1023)) }
  outbox = outboxes.collect(client)
  expect outbox.is_last
  expect outbox.text == "{"x".repeat(1023)}\n".repeat(64) + "Goodbye: you fell too far behind.\n"
}
