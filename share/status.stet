// Where a prospect stands. A list that's sorted by status has them in this order.
pub table Status | label: Str {
  callback       | "Callback"
  active         | "In progress"
  queued         | "Waiting"
  replied        | "Replied"
  no_reply       | "No reply"
}
