// Reads what the technician says about each wipe from the form's fields. A field such as `nuclide`
// is for every wipe, and `nuclide.W1` takes its place for the wipe W1.
part collection_spec

import ./activity { ActionLevel, Amount, Area, Efficiency, Measure }
import ./counter_file { WipeRow }
import ./labels { Surface }
import ./nuclides { Nuclide }
import ./refusal { Refusal }

// `measure` is none unless the form is measured.
pub data Collection { surface: Surface, nuclide: Nuclide, collected_at: Moment, measure: Measure? }

// Returns a collection for each wipe, in the same order.
pub fn read_all(sent: [(Text, Text)], wipes: [WipeRow]) -> List<Collection> {
  claim if succeeds {
    result.size == wipes.size and every i, wipe in wipes { result[i].is_as_sent(sent, wipe.id) }
  }

  claim if succeeds {
    every collected in result { (collected.measure is not none) == is_measured(sent) }
  }

  claim if succeeds {
    every collected in result { nuclides.all.has(collected.nuclide) }
  }

  // No field is skipped, or hidden by another of the same name.
  claim if succeeds {
    has_unique_names(sent) and every field in sent {
      is_shared_field(field.0) or any wipe in wipes { is_own_field(field.0, wipe.id) }
    }
  }

  fields = Fields.read(sent, Set.of(wipes.map(wipe => Text(wipe.id))))
  prove fields.is_measured() == is_measured(sent)
  shared = if fields.is_measured() { fields.amounts("") } else { none }
  var collections = List<Collection>()
  for wipe in wipes {
    var collected = fields.collection_of(wipe.id)
    if shared is some(amounts) {
      collected.measure = fields.measure_of(wipe.id, collected.nuclide, amounts)
    }

    prove collected.is_as_sent(sent, wipe.id)
    collections.push(collected)
  }

  collections
}

type Fields { values: Map<Text, Text> }

// A field that fits no wipe is refused. If it were skipped, a slip in its name would have a wipe
// corrected for the wrong time or nuclide, and a wipe that was never counted would go unnoticed.
fn Fields.read(sent: [(Text, Text)], wipe_ids: Set<Text>) -> Fields {
  claim if succeeds {
    every name: Text { result.values.get(name) == filled_in(sent, name) }
  }

  claim if succeeds { has_unique_names(sent) }
  claim if succeeds {
    every field in sent { fits(field.0, wipe_ids) }
  }

  var values = Map<Text, Text>()
  for done, (name, value) in sent {
    invariant every key: Text {
      values.has(key) == any field in sent[..done] { field.0 == key }
    }

    invariant every key: Text {
      filled_in(sent[..done], key)
        == if values.get(key) is some(found) and found != "" { found } else { none }
    }

    match name.cut('.') {
      ("nuclide" | "collected_at" | "efficiency" | "area_cm2" | "action_level", none) => {}
      ("nuclide" | "collected_at" | "surface", some(id))
          | ("efficiency" | "area_cm2" | "action_level", some(id)) => {
        if not wipe_ids.has(id) { fail bad_field(name, "names no wipe in the file") }
        prove is_own_field(name, id)
      }
      else => fail bad_field(name, "isn't a field of this form")
    }

    if values.has(name) { fail bad_field(name, "was sent twice") }
    values[name] = if value.is_blank() { "" } else { value.trim() }
  }

  // A browser sends an input that was left blank.
  values.retain((_, value) => not value.is_empty())
  Fields { values }
}

fn Fields.collection_of(self, id: Str) -> Collection {
  (nuclide_field, symbol) = @required("nuclide", id)
  (time_field, timestamp) = @required("collected_at", id)
  Collection {
    surface: Surface.of(@values.get("surface.{id}") else id)
      else fail bad_field("surface.{id}", "must be at most 200 bytes, on one line"),
    nuclide: nuclides.find(symbol)
      else fail bad_field(nuclide_field, "isn't a nuclide that /nuclides lists"),
    collected_at: counter_file.read_time(timestamp)
      else fail bad_field(time_field, "must be a time with its offset, as in 2027-03-01T08:00:00Z"),
    measure: none,
  }
}

// The name and value of the wipe's own field, or else of the one for every wipe.
fn Fields.required(self, name: Str, id: Str) -> (Text, Text) {
  own_name = "{name}.{id}"
  if @values.get(own_name) is some(value) { return (own_name, value) }
  (name, @values.get(name) else fail bad_field(name, "is needed for the wipe {id}"))
}

fn Fields.is_measured(self) -> Bool {
  @values.any((name, _) => name.cut('.').0 is "efficiency" | "area_cm2" | "action_level")
}

const default_area: Area = 100

// `shared` is the amounts that were sent for every wipe.
fn Fields.measure_of(self, id: Str, nuclide: Nuclide, shared: Amounts) -> Measure {
  claim if succeeds and shared.are_in(self, "") {
    every sent: List<(Text, Text)> {
      if @hold(sent) { is_measure_sent(result, sent, id, nuclide) }
    }
  }

  var amounts = @amounts(".{id}")

  // Another nuclide's efficiency or action level could pass a surface that's contaminated.
  if @values.get("nuclide") is some(symbol) and nuclides.find(symbol)?.symbol == nuclide.symbol {
    amounts.efficiency = amounts.efficiency else shared.efficiency
    amounts.action_level = amounts.action_level else shared.action_level
  }

  Measure {
    efficiency: amounts.efficiency else fail missing_amount("efficiency", id, nuclide),
    area: amounts.area else shared.area else default_area,
    action_level: amounts.action_level else fail missing_amount("action_level", id, nuclide),
  }
}

fn missing_amount(name: Str, id: Str, nuclide: Nuclide) -> Refusal {
  bad_field(name, "is needed for the wipe {id}, and has to be for its nuclide, {nuclide.symbol}")
}

type Amounts { efficiency: Efficiency?, area: Area?, action_level: ActionLevel? }

// Reads the three fields whose names end in `suffix`, which is empty for the shared ones.
fn Fields.amounts(self, suffix: Str) -> Amounts {
  claim if succeeds { result.are_in(self, suffix) }

  Amounts {
    efficiency: @amount("efficiency{suffix}", it => Efficiency.of(it), "from 0.0001 to 1"),
    area: @amount("area_cm2{suffix}", it => Area.of(it), "from 1 to 10000"),
    action_level: @amount(
      "action_level{suffix}",
      it => ActionLevel.of(it),
      "above 0 and at most 100000000",
    ),
  }
}

fn Fields.amount<T>(self, name: Str, in_range: fn(Amount) -> T?, range: Str) -> T? {
  text = try @values.get(name)
  if read_plain(text) is some(amount) and in_range(amount) is some(checked) { return checked }
  fail bad_field(name, "must be a plain decimal of at most six places, {range}")
}

// `Amount.read` alone would also take a sign, an exponent, or zeros past the sixth place.
fn read_plain(text: Str) -> Amount? {
  places = text.cut('.').1 else ""
  if places.size > 6 or not text.bytes.all(byte => byte.is_digit() or byte == '.') { return none }
  Amount.read(text)
}

fn bad_field(name: Str, problem: Str) -> Refusal {
  Refusal { reason: :bad_field, message: "{name} {problem}" }
}
