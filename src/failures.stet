// How every failure is reported.
import io

// Returns the exit code.
pub fn report(reason: LogLine) -> u8 { io.report(2, "ownership-preview: {reason}") }
