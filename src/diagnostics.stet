// What the program says on standard error.
import system

// Text that's interpolated into the reason is quoted unless it's a short, plain word. To give a
// whole message as it is, pass it through `system.unquoted_line`.
pub fn explain(reason: LogLine) { Log.line("handover: {reason}") }
