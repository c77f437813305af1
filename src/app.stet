// The state of the editor, and what the writer can do to it. There are no ports here.
import ./letter { Letter }

pub data App { letter: Letter }

pub fn App.new(text: Str) -> App { App { letter: Letter.new(text) } }
