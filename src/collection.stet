// Reads what the technician says about each wipe from the form's fields. A field such as `nuclide`
// is for every wipe, and `nuclide.W1` takes its place for the wipe W1.
part collection_spec

import csv
import time
import ./activity { ActionLevel, Amount, Area, Efficiency, Measure }
import ./counter_file { WipeRow }
import ./csv_record
import ./labels { Surface }
import ./nuclides { Nuclide }
import ./refusal { Refusal }

// `measure` is none unless the form is measured.
pub data Collection { surface: Surface, nuclide: Nuclide, collected_at: Moment, measure: Measure? }

// Returns a collection for each wipe, in the same order.
pub fn read_all(sent: [(Text, Text)], wipes: [WipeRow]) -> List<Collection> {
  claim if succeeds {
    result.size == wipes.size and every i, wipe in wipes { result[i].is_as_sent(sent, wipe.id) }
  }

  claim if succeeds {
    every collected in result { (collected.measure is not none) == is_measured(sent) }
  }

  claim if succeeds {
    every collected in result { nuclides.all.has(collected.nuclide) }
  }

  // No field is skipped, or hidden by another of the same name.
  claim if succeeds {
    has_unique_names(sent) and every field in sent {
      is_shared_field(field.0) or any wipe in wipes { is_own_field(field.0, wipe.id) }
    }
  }

  fields = Fields.read(sent, Set.of(wipes.map(wipe => Text(wipe.id))))
  prove fields.is_measured() == is_measured(sent)
  shared_amounts = if fields.is_measured() { fields.amounts(:shared) } else { none }
  var collections = List<Collection>()
  for wipe in wipes {
    collected = fields.collection_of(wipe.id, shared_amounts)
    prove collected.is_as_sent(sent, wipe.id)
    collections.push(collected)
  }

  collections
}

// The fields that a form may have. Filling in any amount makes the form measured.
table Field    | may_be_shared: Bool | is_amount: Bool {
  nuclide      | true                | false
  collected_at | true                | false
  surface      | false               | false
  efficiency   | true                | true
  area_cm2     | true                | true
  action_level | true                | true
}

// Whether a field is sent for every wipe, or for the one with this id.
type Scope = shared | wipe(Str)

fn Field.name_in(self, scope: Scope) -> Text {
  match scope {
    :shared => @name
    :wipe(id) => "{@name}.{id}"
  }
}

// The values that were filled in, trimmed, by the names that they were sent under.
type Fields { values: Map<Text, Text> }

fn Fields.read(sent: [(Text, Text)], wipe_ids: Set<Text>) -> Fields {
  claim if succeeds {
    every name: Text { result.values.get(name) == filled_in(sent, name) }
  }

  claim if succeeds { has_unique_names(sent) }
  claim if succeeds {
    every field in sent { fits(field.0, wipe_ids) }
  }

  var names = Set<Str>(), values = Map<Text, Text>()
  for done, (name, value) in sent {
    invariant every key: Text {
      names.has(key) == any field in sent[..done] { field.0 == key }
    }

    invariant every key: Text { values.get(key) == filled_in(sent[..done], key) }

    check_name(name, wipe_ids)
    if not names.add(name) { fail bad_field(name, "was sent twice") }

    // A browser sends an input that was left blank, so a blank value counts as none.
    if not value.is_blank() { values[name] = value.trim() }
  }

  Fields { values }
}

// A field that fits no wipe is refused. If it were skipped, a slip in its name would have a wipe
// corrected for the wrong time or nuclide, and a wipe that was never counted would go unnoticed.
fn check_name(name: Str, wipe_ids: Set<Text>) {
  claim if succeeds { fits(name, wipe_ids) }

  (field_name, wipe_id) = name.cut('.')
  match (Field.from_name(field_name), wipe_id) {
    (some(field), none) if field.may_be_shared => {}
    (some(_), some(id)) => {
      if not wipe_ids.has(id) { fail bad_field(name, "names no wipe in the file") }
    }
    else => fail bad_field(name, "isn't a field of this form")
  }
}

fn Fields.is_measured(self) -> Bool {
  @values.any((name, _) => Field.from_name(name.cut('.').0) is some(field) and field.is_amount)
}

// `shared_amounts` is none unless the form is measured.
fn Fields.collection_of(self, id: Str, shared_amounts: Amounts?) -> Collection {
  (nuclide_name, symbol) = @required(:nuclide, id)
  (time_name, timestamp) = @required(:collected_at, id)
  surface_name = Field.surface.name_in(:wipe(id))
  surface = Surface.of(@values.get(surface_name) else id)
    else fail bad_field(surface_name, "must be at most 200 bytes, on one line")
  nuclide =
    nuclides.find(symbol) else fail bad_field(nuclide_name, "isn't a nuclide that /nuclides lists")
  collected_at = read_time(timestamp)
    else fail bad_field(time_name, "must be a time with its offset, as in 2027-03-01T08:00:00Z")
  measure = if shared_amounts is some(shared) { @measure_of(id, nuclide, shared) } else { none }
  Collection { surface, nuclide, collected_at, measure }
}

// The name and value of the wipe's own field, or else of the shared one.
fn Fields.required(self, field: Field, id: Str) -> (Text, Text) {
  own_name = field.name_in(:wipe(id))
  if @values.get(own_name) is some(value) { return (own_name, value) }
  (
    field.name,
    @values.get(field.name) else fail bad_field(field.name, "is needed for the wipe {id}"),
  )
}

data TimeCell is csv.Csv { at: Moment }

// Reads a time that's written in any way that the file's `counted_at` may be. Only the csv library
// knows all of those ways. `time.parse` is tried first just for speed: it gives the same answer for
// the usual RFC 3339, and this runs for every wipe.
fn read_time(text: Str) -> Moment? {
  if time.parse(text) is some(moment) { return moment }
  cell = csv_record.decode<TimeCell>(["at"], [text]) catch _ { return none }
  cell.at
}

// The amounts that were filled in for one scope.
type Amounts { efficiency: Efficiency?, area: Area?, action_level: ActionLevel? }

const default_area: Area = 100

fn Fields.measure_of(self, id: Str, nuclide: Nuclide, shared: Amounts) -> Measure {
  claim if succeeds and shared.are_in(self, :shared) {
    every sent: List<(Text, Text)> {
      if @hold(sent) { is_measure_sent(result, sent, id, nuclide) }
    }
  }

  var amounts = @amounts(:wipe(id))

  // Another nuclide's efficiency or action level could pass a surface that's contaminated.
  if @is_shared_nuclide(nuclide) {
    amounts.efficiency = amounts.efficiency else shared.efficiency
    amounts.action_level = amounts.action_level else shared.action_level
  }

  Measure {
    efficiency: amounts.efficiency else fail missing_amount(:efficiency, id, nuclide),
    area: amounts.area else shared.area else default_area,
    action_level: amounts.action_level else fail missing_amount(:action_level, id, nuclide),
  }
}

fn Fields.is_shared_nuclide(self, nuclide: Nuclide) -> Bool {
  @values.get(Field.nuclide.name) is some(symbol)
    and nuclides.find(symbol)?.symbol == nuclide.symbol
}

fn Fields.amounts(self, scope: Scope) -> Amounts {
  claim if succeeds { result.are_in(self, scope) }

  Amounts {
    efficiency: @amount(:efficiency, scope, it => Efficiency.of(it), "from 0.0001 to 1"),
    area: @amount(:area_cm2, scope, it => Area.of(it), "from 1 to 10000"),
    action_level: @amount(
      :action_level,
      scope,
      it => ActionLevel.of(it),
      "above 0 and at most 100000000",
    ),
  }
}

fn Fields.amount<T>(
  self,
  field: Field,
  scope: Scope,
  in_range: fn(Amount) -> T?,
  range: Str,
) -> T? {
  name = field.name_in(scope)
  text = try @values.get(name)
  if read_plain(text) is some(amount) and in_range(amount) is some(checked) { return checked }
  fail bad_field(name, "must be a plain decimal of at most six places, {range}")
}

// `Amount.read` alone would also take a sign, an exponent, or zeros past the sixth place.
fn read_plain(text: Str) -> Amount? {
  places = text.cut('.').1 else ""
  if places.size > 6 or not text.bytes.all(byte => byte.is_digit() or byte == '.') { return none }
  Amount.read(text)
}

fn missing_amount(field: Field, id: Str, nuclide: Nuclide) -> Refusal {
  bad_field(
    field.name,
    "is needed for the wipe {id}, and has to be for its nuclide, {nuclide.symbol}",
  )
}

fn bad_field(name: Str, problem: Str) -> Refusal {
  Refusal { reason: :bad_field, message: "{name} {problem}" }
}
