// What a prospect's reply came to.
pub table Outcome | label: Str       | tone: Literal {
  meeting         | "Meeting booked" | "success"
  interested      | "Interested"     | "success"
  not_now         | "Not now"        | "warning"
  not_interested  | "Not interested" | "danger"
}
