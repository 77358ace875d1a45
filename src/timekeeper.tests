import sim

test "an alarm that panics is lost, and the other rooms' clocks go on"
    with Shared = hall.new(hall.join_limit, 1s, 120s) {
  sim.allow_panics(1)
  ann = shared_state.change(Shared, (state, tx) => {
    state.alarms.follow_turn("nowhere", Clock.monotonic())
    client = state.outboxes.open()
    state.handle(edit tx, client, :join("den", "ann"))
    state.handle(edit tx, state.outboxes.open(), :join("den", "bob"))
    state.handle(edit tx, client, :start)
    client
  })

  _ = tasks.within(1.5s, run)
  outbox = shared_state.change(Shared, (state, _) => state.outboxes.collect(ann))
  expect outbox.text.contains("Time is up for ann.")
}
