// The queue in which this tab's changes wait to be sent, in the order that they were made. A change
// stays in it until the screen's queries have it, or it has failed.
import calls { CallError }

// Only `hold` can make one, so no change can pass a turn that it hasn't taken.
pub type Turn { place: Int }

data Entry {
  turn: Turn,
  case_id: Text,
  is_sent: Bool = false,

  // A sentence for each earlier change to the case that has failed since this one was made.
  losses: List<Text> = [],
}

var queue: List<Entry> = []
var last_place = 0

// Keeps a place at the back of the queue for as long as `work` runs.
pub fn hold<T>(case_id: Text, work: fn(Turn) -> T fails CallError) -> T {
  @last_place += 1
  turn = Turn { place: @last_place }
  @queue.push(Entry { turn, case_id })
  on_exit(() => @queue.retain(it => it.turn != turn))
  await work(turn)
}

// Whether every earlier change has been sent.
pub fn is_due(turn: Turn) -> Bool { @queue.all(it => it.turn.place >= turn.place or it.is_sent) }

// Whether every earlier change has been saved, or has failed.
pub fn is_first(turn: Turn) -> Bool { @queue[0].turn == turn }

// Lets the next change go as soon as the caller waits, so call this one's mutation first.
pub fn pass(turn: Turn) {
  for edit it in @queue {
    if it.turn == turn { it.is_sent = true }
  }
}

// Tells the case's later changes that this one has failed.
pub fn record_loss(turn: Turn, case_id: Str, sentence: Text) {
  for edit later in @queue {
    if later.turn.place > turn.place and later.case_id == case_id { later.losses.push(sentence) }
  }
}

pub fn losses_before(turn: Turn) -> List<Text> {
  at = @queue.find_where(it => it.turn == turn) else panic("a turn is only used while it's held")
  @queue[at].losses
}
