part of survey

// Opening a file. Decoding checks the claims on Survey's fields, which leaves only the names.

// Returns none if the text isn't a survey, or has a name that the forms would have refused.
pub fn read_file(text: Str) -> Survey? {
  claim if result is some(opened) { opened.is_well_named() }
  claim if json.try_decode<Survey>(text) is some(sent) and sent.is_well_named() { result == sent }

  opened = try json.try_decode<Survey>(text)
  if opened.has_good_names() { opened } else { none }
}
