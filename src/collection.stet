// Reads what the technician says about each wipe from the form's fields. A field such as `nuclide`
// is for every wipe, and `nuclide.W1` takes its place for the wipe W1.
import time
import ./counter_file { WipeRow }
import ./labels { Surface }
import ./nuclides { Nuclide }
import ./refusal { Refusal }

pub data Collection { surface: Surface, nuclide: Nuclide, collected_at: Moment }

// Returns a collection for each wipe, in the same order.
pub fn read_all(sent: [(Text, Text)], wipes: [WipeRow]) -> List<Collection> {
  claim if succeeds { result.size == wipes.size }

  fields = Fields.read(sent, Set.of(wipes.map(wipe => Text(wipe.id))))
  wipes.map(wipe => fields.collection_of(wipe.id))
}

type Fields { values: Map<Text, Text> }

// A field that fits no wipe is refused. If it were skipped, a slip in its name would have a wipe
// corrected for the wrong time or nuclide, and a wipe that was never counted would go unnoticed.
fn Fields.read(sent: [(Text, Text)], wipe_ids: Set<Text>) -> Fields {
  var values = Map<Text, Text>()
  for (name, value) in sent {
    match name.cut('.') {
      ("nuclide" | "collected_at", none) => {}
      ("nuclide" | "collected_at" | "surface", some(id)) => {
        if not wipe_ids.has(id) { fail bad_field(name, "names no wipe in the file") }
      }
      else => fail bad_field(name, "isn't a field of this form")
    }

    if values.has(name) { fail bad_field(name, "was sent twice") }
    values[name] = value.trim()
  }

  // A browser sends an input that was left blank.
  values.retain((_, value) => not value.is_empty())
  Fields { values }
}

fn Fields.collection_of(self, id: Str) -> Collection {
  (nuclide_field, symbol) = @required("nuclide", id)
  (time_field, timestamp) = @required("collected_at", id)
  Collection {
    surface: Surface.of(@values.get("surface.{id}") else id)
      else fail bad_field("surface.{id}", "must be at most 200 bytes, on one line"),
    nuclide: nuclides.find(symbol)
      else fail bad_field(nuclide_field, "isn't a nuclide that /nuclides lists"),
    collected_at: time.parse(timestamp)
      else fail bad_field(time_field, "must be a time with its offset, as in 2027-03-01T08:00:00Z"),
  }
}

// The name and value of the wipe's own field, or else of the one for every wipe.
fn Fields.required(self, name: Str, id: Str) -> (Text, Text) {
  own_name = "{name}.{id}"
  if @values.get(own_name) is some(value) { return (own_name, value) }
  (name, @values.get(name) else fail bad_field(name, "is needed for the wipe {id}"))
}

fn bad_field(name: Str, problem: Str) -> Refusal {
  Refusal { reason: :bad_field, message: "{name} {problem}" }
}
