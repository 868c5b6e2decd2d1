// What a record says, and how that's spelled. It's a line of JSON for each thing that happened.
// Beginning with a brace also keeps a record from being sent as the notice.
import json { Json }

// The first line. `run_id` names all of the record's messages and events at the services.
pub data Header { made: Moment, run_id: Text, notice: Text }

Header is Json {
  is_saved = true
  made as "closure_notice_record"
  run_id as "run"
}

pub fn Header.line(self) -> Text { "{json.encode(self)}\n" }
