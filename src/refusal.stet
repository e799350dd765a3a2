// Puts into words why a campaign was refused.
import json
import ./form { BadSetting, Form }

pub fn explain_bad_setting(problem: BadSetting) -> Text {
  match problem {
    :not_listed(field, name) => "{field} names {json.quote(name)}, who isn't on any list"
    :named_twice(field, name) =>
      "{field} names {json.quote(name)} twice, in different Unicode spellings"
    :ends_too_soon => "ends_at must be after starts_at, which is on day 1"
    :too_many_reserved(people, cap) => "reserved names more people ({people}) than the cap ({cap})"
  }
}

// Returns where `source` is at fault, with no more escapes than a JSON string needs. The decoder
// copies each name as it's written and cuts it at 100 bytes, even inside an escape. So instead of
// unescaping its path, this has it find the same fault in a plainly written copy.
fn plain_path_to_fault(source: [u8]) -> Text? {
  options = json.Options { allow_duplicates: true, keep_deeper_raw: true }
  document = json.parse_with(source, options) catch _ { return none }

  // The decoder would show a bare DEL as U+FFFD.
  plain = document.json().replace("\u{7f}", `\u007f`)
  _ = json.decode_strict<Form>(plain) catch problem { return problem.path }
  none
}

// Says why `source` couldn't be decoded, with names escaped as `json.quote` does it.
pub fn explain_json_error(problem: json.Error, source: [u8]) -> Text {
  if problem.path.is_empty() { return problem.public_message() }

  // A source that's too large to copy (1 GiB or more) keeps its own escapes.
  "\"{plain_path_to_fault(source) else problem.path}\": {problem.reason}"
}
