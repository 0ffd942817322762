// Why a run stopped. Each case has an exit code of its own.
pub type Failure = bad_input(LogLine) | write_failed(LogLine)
