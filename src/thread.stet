// What the leaders and a run's owner have said to each other about stopping it.
import ./run { Party, Remark }

pub type Act = asked | withdrew | defended | stopped

pub data Message { author_id: Text, at: Moment, act: Act, text: Remark }

pub data Thread { messages: List<Message> = [] }

// Whether a request is waiting for its answer.
pub fn Thread.is_waiting(self) -> Bool { @messages.last()?.act == :asked }

pub fn Thread.allows(self, party: Party, act: Act) -> Bool {
  // Nobody can answer for the owner, and an owner can't withdraw a request.
  claim if result {
    party == if act is :defended | :stopped { :owner } else { :leader }
  }

  // Requests don't pile up, and one that's waiting can always be answered either way.
  claim if @is_waiting() and act is :asked { not result }
  claim if @is_waiting() and party is :owner and act is :defended | :stopped { result }

  is_allowed(party, act, @is_waiting())
}

table is_allowed(party: Party, act: Act, is_waiting: Bool) -> Bool {
  :leader | :asked                | false => true
  :leader | :withdrew             | true  => true
  :owner  | :defended or :stopped | true  => true
  _       | _                     | _     => false
}

// Whether this is `earlier` with one more message, which is by `author_id` and allowed them.
pub fn Thread.follows(self, earlier: Thread, author_id: Str, party: Party) -> Bool {
  @messages.last() is some(added)
    and @messages[..@messages.size - 1] == earlier.messages
    and added.author_id == author_id
    and earlier.allows(party, added.act)
}
