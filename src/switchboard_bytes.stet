// Carrying a call's bytes.
part of switchboard

// A modem stops reading from its machine while this many of its bytes are on their way.
const max_backlog = 64 << 10

spec fn Switchboard.inbox(self, id: LineId) -> [u8] {
  if @lines.has(id) { @lines[id].inbox } else { [] }
}

spec fn Switchboard.keeps_inboxes(self, before: Switchboard, apart_from: LineId?) -> Bool {
  every id: LineId { id == apart_from or @inbox(id) == before.inbox(id) }
}

// How many more bytes a line should send for now. Outside a call there's always room.
pub fn Switchboard.room(self, id: LineId) -> Size {
  // A machine is held back exactly when it's 64 KB ahead.
  claim if @state(id) is :talking(to, _) {
    result == max(65_536 - @inbox(to).size, 0)
  } else {
    result > 0
  }

  :talking(to, _) = @state(id) else return max_backlog
  max(max_backlog - @lines[to].inbox.size, 0)
}

pub fn Switchboard.has_bytes(self, id: LineId) -> Bool {
  @lines.get(id) is some(line) and not line.inbox.is_empty()
}

// This takes all the bytes, even if there isn't room. If the far end has hung up, they go nowhere.
// The call stops being quiet even if there are none, as when a modem holds back escape keys.
pub fn Switchboard.send(edit self, id: LineId, bytes: [u8], now: MonotonicTime) {
  // The bytes join the end of the far end's inbox, and nobody else's.
  claim if (old self).state(id) is :talking(to, _) {
    @inbox(to) == (old self).inbox(to) + bytes and @keeps_inboxes(old self, to)
  } else {
    @keeps_inboxes(old self, none)
  }

  claim @has_noted_data(old self, id, now)

  if @state(id) is :talking(to, _) { @lines[to].inbox.extend(bytes) }
  @note_data(id, now)
}

pub fn Switchboard.receive(edit self, id: LineId, max_size: Size, now: MonotonicTime) -> List<u8> {
  // Bytes leave an inbox once each, oldest first.
  claim (old self).inbox(id) == result + @inbox(id) and @keeps_inboxes(old self, id)
  claim result.size == min(max_size, (old self).inbox(id).size)
  claim if result == [] {
    @keeps_quiet_times(old self, none, none)
  } else {
    @has_noted_data(old self, id, now)
  }

  edit line = @lines.get(id) else return []
  bytes = copy line.inbox.first_items(max_size)
  line.inbox.remove_range(0, bytes.size)
  if not bytes.is_empty() { @note_data(id, now) }
  bytes
}
