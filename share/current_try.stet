// Which start a prospect is on. A screen sends back the one that it showed with each request that
// acts on it, so that an old screen can't act on a later one.

// `start` is a digest, since each of a day's tasks carries one. It's blank if there's no pattern.
pub data CurrentTry { earlier_tries: Int = 0, start: Text = "" }

// Someone who isn't is either waiting in the queue, or has left it with a late reply.
pub fn CurrentTry.is_on_a_pattern(self) -> Bool { not @start.is_empty() }
