// What the report says of a log that has a retention. Every count includes repeats.

pub data LogUsage {
  entry_count: Size = 0,
  dropped_count: Size = 0,
  most_held: Size = 0,

  // The entries that were older than the retention when their consumers got past them.
  overdue_count: Size = 0,
  greatest_overdue_age: Duration = 0s,
}

pub fn LogUsage.note_arrival(edit self) {
  @entry_count += 1
  @most_held = max(@most_held, @entry_count - @dropped_count)
}

pub fn LogUsage.note_drop(edit self) { @dropped_count += 1 }

// The entry had been kept for its consumer. It wasn't overdue if it had only just come of age.
pub fn LogUsage.note_release(edit self, age: Duration, retention: Duration) {
  @note_drop()
  if age <= retention { return }

  @overdue_count += 1
  @greatest_overdue_age = max(@greatest_overdue_age, age)
}
