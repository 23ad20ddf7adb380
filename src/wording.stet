// Wording that refusals, mismatches and warnings share.

// Begins a message with the line in the file that it's about.
pub fn at_line(line: Int, message: Str) -> Text { "line {line}: {message}" }

expect at_line(12, "an & isn't escaped") == "line 12: an & isn't escaped"
