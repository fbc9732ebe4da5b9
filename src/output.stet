// Writes the report, from any core.
import io

pub fn write(text: [u8]) { io.with_stdout(add => add(text)) }
