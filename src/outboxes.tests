pub fn count_open(outboxes: Outboxes) -> Int { outboxes.by_client.size() }
