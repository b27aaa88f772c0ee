// Reads what the technician says about each wipe from the form's fields. A field such as `nuclide`
// is for every wipe, and `nuclide.W1` takes its place for the wipe W1.
import ./activity { ActionLevel, Amount, Area, Efficiency, Measure }
import ./counter_file { WipeRow }
import ./labels { Surface }
import ./nuclides { Nuclide }
import ./refusal { Refusal }

// `measure` is none unless the form is measured.
pub data Collection { surface: Surface, nuclide: Nuclide, collected_at: Moment, measure: Measure? }

// Returns a collection for each wipe, in the same order.
pub fn read_all(sent: [(Text, Text)], wipes: [WipeRow]) -> List<Collection> {
  claim if succeeds {
    result.size == wipes.size and every i, wipe in wipes { result[i].is_as_sent(sent, wipe.id) }
  }

  claim if succeeds {
    every collected in result { (collected.measure is not none) == is_measured(sent) }
  }

  claim if succeeds {
    every collected in result { nuclides.all.has(collected.nuclide) }
  }

  // No field is skipped, or hidden by another of the same name.
  claim if succeeds {
    has_unique_names(sent) and every field in sent {
      is_shared_field(field.0) or any wipe in wipes { is_own_field(field.0, wipe.id) }
    }
  }

  fields = Fields.read(sent, Set.of(wipes.map(wipe => Text(wipe.id))))
  prove fields.is_measured() == is_measured(sent)
  shared = if fields.is_measured() { fields.amounts("") } else { none }
  var collections = List<Collection>()
  for wipe in wipes {
    var collected = fields.collection_of(wipe.id)
    if shared is some(amounts) {
      collected.measure = fields.measure_of(wipe.id, collected.nuclide, amounts)
    }

    prove collected.is_as_sent(sent, wipe.id)
    collections.push(collected)
  }

  collections
}

// Whether this is what the technician said about the wipe `id`.
spec fn Collection.is_as_sent(self, sent: [(Text, Text)], id: Str) -> Bool {
  @surface == (filled_in(sent, "surface.{id}") else Text(id))
    and (filled_in(sent, "nuclide.{id}") else filled_in(sent, "nuclide")) is some(symbol)
    and nuclides.find(symbol) is some(nuclide)
    and identical(@nuclide, nuclide)
    and (filled_in(sent, "collected_at.{id}") else filled_in(sent, "collected_at")) is some(text)
    and counter_file.read_time(text) == @collected_at
    and if @measure is some(measure) { is_measure_sent(measure, sent, id, nuclide) }
}

spec fn is_measure_sent(measure: Measure, sent: [(Text, Text)], id: Str, nuclide: Nuclide) -> Bool {
  area = filled_in(sent, "area_cm2.{id}") else filled_in(sent, "area_cm2")
  spells(sent_for_nuclide(sent, "efficiency", id, nuclide), measure.efficiency)
    and spells(sent_for_nuclide(sent, "action_level", id, nuclide), measure.action_level)
    and if area is none { measure.area == 100 } else { spells(area, measure.area) }
}

spec fn spells(value: Text?, amount: Amount) -> Bool {
  value is some(text) and Amount.read(text) == amount
}

// The wipe's own field, or else the shared one if the wipe has the shared nuclide.
spec fn sent_for_nuclide(sent: [(Text, Text)], name: Str, id: Str, nuclide: Nuclide) -> Text? {
  if filled_in(sent, "{name}.{id}") is some(own) { return own }
  shared = try nuclides.find(try filled_in(sent, "nuclide"))
  if shared.symbol == nuclide.symbol { filled_in(sent, name) } else { none }
}

spec fn is_measured(sent: [(Text, Text)]) -> Bool {
  any name: Text {
    filled_in(sent, name) is not none
      and name.cut('.').0 is "efficiency" | "area_cm2" | "action_level"
  }
}

// The value of the field with this name, unless it's blank.
spec fn filled_in(sent: [(Text, Text)], name: [u8]) -> Text? {
  last = sent.last() else return none
  if last.0 != name { return filled_in(sent[..sent.size - 1], name) }
  if last.1.is_blank() { none } else { Text(last.1.trim()) }
}

spec fn has_unique_names(sent: [(Text, Text)]) -> Bool {
  every i in 0..sent.size {
    every j in 0..i { sent[i].0 != sent[j].0 }
  }
}

// Whether a field with this name is read for the wipe `id`.
spec fn is_own_field(name: Str, id: Str) -> Bool {
  name == "nuclide.{id}"
    or name == "collected_at.{id}"
    or name == "surface.{id}"
    or name == "efficiency.{id}"
    or name == "area_cm2.{id}"
    or name == "action_level.{id}"
}

spec fn is_shared_field(name: Str) -> Bool {
  name is "nuclide" | "collected_at" | "efficiency" | "area_cm2" | "action_level"
}

type Fields { values: Map<Text, Text> }

spec fn Fields.hold(self, sent: [(Text, Text)]) -> Bool {
  every name: Text { @values.get(name) == filled_in(sent, name) }
}

// A field that fits no wipe is refused. If it were skipped, a slip in its name would have a wipe
// corrected for the wrong time or nuclide, and a wipe that was never counted would go unnoticed.
fn Fields.read(sent: [(Text, Text)], wipe_ids: Set<Text>) -> Fields {
  claim if succeeds {
    every name: Text { result.values.get(name) == filled_in(sent, name) }
  }

  claim if succeeds { has_unique_names(sent) }
  claim if succeeds {
    every field in sent { fits(field.0, wipe_ids) }
  }

  var values = Map<Text, Text>()
  for done, (name, value) in sent {
    invariant every key: Text {
      values.has(key) == any field in sent[..done] { field.0 == key }
    }

    invariant every key: Text {
      filled_in(sent[..done], key)
        == if values.get(key) is some(found) and found != "" { found } else { none }
    }

    match name.cut('.') {
      ("nuclide" | "collected_at" | "efficiency" | "area_cm2" | "action_level", none) => {}
      ("nuclide" | "collected_at" | "surface", some(id))
          | ("efficiency" | "area_cm2" | "action_level", some(id)) => {
        if not wipe_ids.has(id) { fail bad_field(name, "names no wipe in the file") }
        prove is_own_field(name, id)
      }
      else => fail bad_field(name, "isn't a field of this form")
    }

    if values.has(name) { fail bad_field(name, "was sent twice") }
    values[name] = if value.is_blank() { "" } else { value.trim() }
  }

  // A browser sends an input that was left blank.
  values.retain((_, value) => not value.is_empty())
  Fields { values }
}

spec fn fits(name: Str, wipe_ids: Set<Text>) -> Bool {
  is_shared_field(name) or any id: Text { wipe_ids.has(id) and is_own_field(name, id) }
}

fn Fields.collection_of(self, id: Str) -> Collection {
  (nuclide_field, symbol) = @required("nuclide", id)
  (time_field, timestamp) = @required("collected_at", id)
  Collection {
    surface: Surface.of(@values.get("surface.{id}") else id)
      else fail bad_field("surface.{id}", "must be at most 200 bytes, on one line"),
    nuclide: nuclides.find(symbol)
      else fail bad_field(nuclide_field, "isn't a nuclide that /nuclides lists"),
    collected_at: counter_file.read_time(timestamp)
      else fail bad_field(time_field, "must be a time with its offset, as in 2027-03-01T08:00:00Z"),
    measure: none,
  }
}

// The name and value of the wipe's own field, or else of the one for every wipe.
fn Fields.required(self, name: Str, id: Str) -> (Text, Text) {
  own_name = "{name}.{id}"
  if @values.get(own_name) is some(value) { return (own_name, value) }
  (name, @values.get(name) else fail bad_field(name, "is needed for the wipe {id}"))
}

fn Fields.is_measured(self) -> Bool {
  @values.any((name, _) => name.cut('.').0 is "efficiency" | "area_cm2" | "action_level")
}

const default_area: Area = 100

// `shared` is the amounts that were sent for every wipe.
fn Fields.measure_of(self, id: Str, nuclide: Nuclide, shared: Amounts) -> Measure {
  claim if succeeds and shared.are_in(self, "") {
    every sent: List<(Text, Text)> {
      if @hold(sent) { is_measure_sent(result, sent, id, nuclide) }
    }
  }

  var amounts = @amounts(".{id}")

  // Another nuclide's efficiency or action level could pass a surface that's contaminated.
  if @values.get("nuclide") is some(symbol) and nuclides.find(symbol)?.symbol == nuclide.symbol {
    amounts.efficiency = amounts.efficiency else shared.efficiency
    amounts.action_level = amounts.action_level else shared.action_level
  }

  Measure {
    efficiency: amounts.efficiency else fail missing_amount("efficiency", id, nuclide),
    area: amounts.area else shared.area else default_area,
    action_level: amounts.action_level else fail missing_amount("action_level", id, nuclide),
  }
}

fn missing_amount(name: Str, id: Str, nuclide: Nuclide) -> Refusal {
  bad_field(name, "is needed for the wipe {id}, and has to be for its nuclide, {nuclide.symbol}")
}

type Amounts { efficiency: Efficiency?, area: Area?, action_level: ActionLevel? }

spec fn Amounts.are_in(self, fields: Fields, suffix: Str) -> Bool {
  is_read(fields.values.get("efficiency{suffix}"), @efficiency)
    and is_read(fields.values.get("area_cm2{suffix}"), @area)
    and is_read(fields.values.get("action_level{suffix}"), @action_level)
}

spec fn is_read(value: Text?, amount: Amount?) -> Bool {
  if amount is some(found) { spells(value, found) } else { value is none }
}

// Reads the three fields whose names end in `suffix`, which is empty for the shared ones.
fn Fields.amounts(self, suffix: Str) -> Amounts {
  claim if succeeds { result.are_in(self, suffix) }

  Amounts {
    efficiency: @amount("efficiency{suffix}", it => Efficiency.of(it), "from 0.0001 to 1"),
    area: @amount("area_cm2{suffix}", it => Area.of(it), "from 1 to 10000"),
    action_level: @amount(
      "action_level{suffix}",
      it => ActionLevel.of(it),
      "above 0 and at most 100000000",
    ),
  }
}

fn Fields.amount<T>(self, name: Str, in_range: fn(Amount) -> T?, range: Str) -> T? {
  text = try @values.get(name)
  if read_plain(text) is some(amount) and in_range(amount) is some(checked) { return checked }
  fail bad_field(name, "must be a plain decimal of at most six places, {range}")
}

// `Amount.read` alone would also take a sign, an exponent, or zeros past the sixth place.
fn read_plain(text: Str) -> Amount? {
  places = text.cut('.').1 else ""
  if places.size > 6 or not text.bytes.all(byte => byte.is_digit() or byte == '.') { return none }
  Amount.read(text)
}

fn bad_field(name: Str, problem: Str) -> Refusal {
  Refusal { reason: :bad_field, message: "{name} {problem}" }
}
