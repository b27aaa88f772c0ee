// Reads the form that a technician sends: the counter's file, and the fields that go with it.
import error
import multipart
import streams
import ./counter_rows

pub const max_form_bytes = 6 << 20
pub const max_file_bytes = 1 << 20
const max_file_name_bytes = 255

// There's room for six fields for each wipe, the five for every wipe, and the file. With the
// longest ids and surfaces, those fields come to 1.4 MiB, and their parts' headers to over 2 MiB.
const max_parts = 6 * counter_rows.max_rows + 6
const max_field_bytes = 2 << 20

pub data UploadForm { file_name: Text, file: List<u8>, fields: List<(Text, Text)> }

pub fn read(content_type: Str?, body: [u8]) -> UploadForm {
  var reader = multipart.form(content_type, max_files: 1), at: Size = 0
  reader.max_parts = max_parts
  reader.max_total_field_bytes = max_field_bytes
  header = reader.next_file(() => streams.next_from(body, edit at))
    else fail error.bad_request("the form has no counter file", code: "no_file")
  file = reader.whole_file(body, edit at)
  if file.size > max_file_bytes {
    fail error.new(413, "the counter file is over 1 MiB", code: "file_too_large")
  }

  if header.client_file_name.size > max_file_name_bytes {
    fail error.bad_request("the file's name is over 255 bytes", code: "bad_file_name")
  }

  UploadForm { file_name: header.client_file_name, file, fields: reader.finish().all }
}
