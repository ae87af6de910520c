// The mistakes that a run is refused for. src/main.stet gives each kind its exit code.
import io

// A mistake in the study or its grids. If one file is at fault, the message begins with its name.
pub data BadInput { message: Text }

// A command line that can't be carried out.
pub data BadOption { message: Text }

pub fn unreadable(name: Str, error: io.Error) -> BadInput {
  BadInput { message: "{name}: {error.reason}" }
}
