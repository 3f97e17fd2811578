// The arithmetic of a compost pile. The server decides with it, and the page previews with it.

// A form shows the message that follows each `where`.
pub type Percent = Int where 0 <= it <= 100, "Enter a whole percentage from 0 to 100."
