// Reads what the technician says about each wipe from the form's fields. A field such as `nuclide`
// is for every wipe, and `nuclide.W1` takes its place for the wipe W1.
import time
import ./counter_file { WipeRow }
import ./labels { Surface }
import ./nuclides { Nuclide }
import ./refusal { Refusal }

pub data Collection { surface: Surface, nuclide: Nuclide, collected_at: Moment }

// Returns a collection for each wipe, in the same order.
pub fn read_all(sent: [(Text, Text)], wipes: [WipeRow]) -> List<Collection> {
  claim if succeeds {
    result.size == wipes.size and every i, wipe in wipes { result[i].is_as_sent(sent, wipe.id) }
  }

  claim if succeeds {
    every collected in result { nuclides.all.has(collected.nuclide) }
  }

  // No field is skipped, or hidden by another of the same name.
  claim if succeeds {
    has_unique_names(sent) and every field in sent {
      is_shared_field(field.0) or any wipe in wipes { is_own_field(field.0, wipe.id) }
    }
  }

  fields = Fields.read(sent, Set.of(wipes.map(wipe => Text(wipe.id))))
  wipes.map(wipe => fields.collection_of(wipe.id))
}

// Whether this is what the technician said about the wipe `id`.
spec fn Collection.is_as_sent(self, sent: [(Text, Text)], id: Str) -> Bool {
  @surface == (filled_in(sent, "surface.{id}") else Text(id))
    and (filled_in(sent, "nuclide.{id}") else filled_in(sent, "nuclide")) is some(symbol)
    and nuclides.find(symbol) is some(nuclide)
    and identical(@nuclide, nuclide)
    and (filled_in(sent, "collected_at.{id}") else filled_in(sent, "collected_at")) is some(text)
    and time.parse(text) == @collected_at
}

// The value of the field with this name, unless it's blank.
spec fn filled_in(sent: [(Text, Text)], name: [u8]) -> Text? {
  last = sent.last() else return none
  if last.0 != name { return filled_in(sent[..sent.size - 1], name) }
  if last.1.is_blank() { none } else { Text(last.1.trim()) }
}

spec fn has_unique_names(sent: [(Text, Text)]) -> Bool {
  every i in 0..sent.size {
    every j in 0..i { sent[i].0 != sent[j].0 }
  }
}

// Whether a field with this name is read for the wipe `id`.
spec fn is_own_field(name: Str, id: Str) -> Bool {
  name == "nuclide.{id}" or name == "collected_at.{id}" or name == "surface.{id}"
}

spec fn is_shared_field(name: Str) -> Bool { name == "nuclide" or name == "collected_at" }

type Fields { values: Map<Text, Text> }

// A field that fits no wipe is refused. If it were skipped, a slip in its name would have a wipe
// corrected for the wrong time or nuclide, and a wipe that was never counted would go unnoticed.
fn Fields.read(sent: [(Text, Text)], wipe_ids: Set<Text>) -> Fields {
  claim if succeeds {
    every name: Text { result.values.get(name) == filled_in(sent, name) }
  }

  claim if succeeds { has_unique_names(sent) }
  claim if succeeds {
    every field in sent { fits(field.0, wipe_ids) }
  }

  var values = Map<Text, Text>()
  for done, (name, value) in sent {
    invariant has_unique_names(sent[..done])
    invariant every key: Text {
      values.has(key) == any field in sent[..done] { field.0 == key }
    }

    invariant every key: Text {
      filled_in(sent[..done], key)
        == if values.get(key) is some(found) and found != "" { found } else { none }
    }

    match name.cut('.') {
      ("nuclide" | "collected_at", none) => {}
      ("nuclide" | "collected_at" | "surface", some(id)) => {
        if not wipe_ids.has(id) { fail bad_field(name, "names no wipe in the file") }
        prove is_own_field(name, id)
      }
      else => fail bad_field(name, "isn't a field of this form")
    }

    if values.has(name) { fail bad_field(name, "was sent twice") }
    values[name] = if value.is_blank() { "" } else { value.trim() }
  }

  // A browser sends an input that was left blank.
  values.retain((_, value) => not value.is_empty())
  Fields { values }
}

spec fn fits(name: Str, wipe_ids: Set<Text>) -> Bool {
  is_shared_field(name) or any id: Text { wipe_ids.has(id) and is_own_field(name, id) }
}

fn Fields.collection_of(self, id: Str) -> Collection {
  (nuclide_field, symbol) = @required("nuclide", id)
  (time_field, timestamp) = @required("collected_at", id)
  Collection {
    surface: Surface.of(@values.get("surface.{id}") else id)
      else fail bad_field("surface.{id}", "must be at most 200 bytes, on one line"),
    nuclide: nuclides.find(symbol)
      else fail bad_field(nuclide_field, "isn't a nuclide that /nuclides lists"),
    collected_at: time.parse(timestamp)
      else fail bad_field(time_field, "must be a time with its offset, as in 2027-03-01T08:00:00Z"),
  }
}

// The name and value of the wipe's own field, or else of the one for every wipe.
fn Fields.required(self, name: Str, id: Str) -> (Text, Text) {
  own_name = "{name}.{id}"
  if @values.get(own_name) is some(value) { return (own_name, value) }
  (name, @values.get(name) else fail bad_field(name, "is needed for the wipe {id}"))
}

fn bad_field(name: Str, problem: Str) -> Refusal {
  Refusal { reason: :bad_field, message: "{name} {problem}" }
}
