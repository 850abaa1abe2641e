// The waiting list for one kind of tool.
import json { Json }
import ./basics { Day, MemberId }
import ./promises

pub type Pause =
  | until_resumed
  | until(Day)          // The wait is active again on this day.
  | missed_pickup(Day)  // This was the last day to collect a copy.

pub data Wait {
  member: MemberId,
  since: Day,
  pause: Pause? = none,
  // The day that they lost a copy, if they have yet to be told that it's no longer ready.
  reminder: Day? = none,
}

// Nobody is in a line twice.
pub type Line { pub readonly waits: List<Wait> }
  // allow(slow-guard): A line is no longer than a neighborhood.
  claim every later in 0..@waits.size {
    every earlier in 0..later { @waits[earlier].member != @waits[later].member }
  }

pub Line is Json

pub fn Line.new() -> Line { Line { waits: [] } }

pub fn Line.has(self, member: MemberId) -> Bool {
  claim result == any wait in @waits { wait.member == member }

  @waits.any(wait => wait.member == member)
}

// Whether the member is in the line and hasn't paused.
pub fn Line.has_active(self, member: MemberId) -> Bool {
  claim result == any wait in @waits { wait.member == member and wait.pause is none }

  @waits.any(wait => wait.member == member and wait.pause is none)
}

pub fn Line.has_reminder(self, member: MemberId) -> Bool {
  claim result == any wait in @waits { wait.member == member and wait.reminder is not none }

  @waits.any(wait => wait.member == member and wait.reminder is not none)
}

// A newcomer goes to the back, and someone who's already waiting stays where they are.
pub fn Line.join(edit self, member: MemberId, today: Day) {
  claim if old @has(member) {
    @waits == old @waits
  } else {
    @waits == old @waits + [Wait { member, since: today }]
  }

  if not @has(member) { @waits.push(Wait { member, since: today }) }
}

pub fn Line.leave(edit self, member: MemberId) {
  claim @waits == (old @waits).filter(wait => wait.member != member)
  claim promises.members_of(self) == promises.members_of(old self).filter(other => other != member)
  claim every other: MemberId {
    other == member or @has_active(other) == (old self).has_active(other)
  }

  @waits.retain(wait => wait.member != member)
}

// Pauses the member's wait, or resumes it if `pause` is none. Everyone keeps their place.
pub fn Line.set_pause(edit self, member: MemberId, pause: Pause?) {
  claim every other: MemberId {
    other == member or @has_active(other) == (old self).has_active(other)
  }

  claim promises.members_of(self) == promises.members_of(old self)
  claim promises.same_order(self, old self)
  claim every i, wait in old @waits {
    @waits[i].pause == if wait.member == member { pause } else { wait.pause }
  }

  if @waits.find_where(wait => wait.member == member) is some(i) { @waits[i].pause = pause }
}

pub fn Line.end_pauses(edit self, today: Day) {
  claim promises.same_order(self, old self)
  claim every i, wait in old @waits {
    has_ended = wait.pause is some(:until(day)) and day <= today
    if has_ended { @waits[i].pause is none } else { @waits[i].pause == wait.pause }
  }

  for edit wait in @waits {
    if wait.pause is some(:until(day)) and day <= today { wait.pause = none }
  }
}

// Nobody's place or pause changes.
pub fn Line.set_reminders(edit self, reminder_for: pure fn(Wait) -> Day?) {
  claim promises.members_of(self) == promises.members_of(old self)
  claim promises.same_order(self, old self)
  claim every member: MemberId { @has_active(member) == (old self).has_active(member) }
  claim every i, wait in old @waits {
    @waits[i].pause == wait.pause and @waits[i].reminder == reminder_for(wait)
  }

  for edit wait in @waits { wait.reminder = reminder_for(wait) }
}
