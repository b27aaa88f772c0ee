// The terms that the claims in collection.stet use. None of this runs. It spells out the fields'
// names and the default area for itself, so that one slip can't change both a claim and its code.
part of collection

// Whether this is what the technician said about the wipe `id`.
spec fn Collection.is_as_sent(self, sent: [(Text, Text)], id: Str) -> Bool {
  @surface == (filled_in(sent, "surface.{id}") else Text(id))
    and (filled_in(sent, "nuclide.{id}") else filled_in(sent, "nuclide")) is some(symbol)
    and nuclides.find(symbol) is some(nuclide)
    and identical(@nuclide, nuclide)
    and (filled_in(sent, "collected_at.{id}") else filled_in(sent, "collected_at")) is some(text)
    and read_time(text) == @collected_at
    and if @measure is some(measure) { is_measure_sent(measure, sent, id, nuclide) }
}

spec fn is_measure_sent(measure: Measure, sent: [(Text, Text)], id: Str, nuclide: Nuclide) -> Bool {
  area = filled_in(sent, "area_cm2.{id}") else filled_in(sent, "area_cm2")
  spells(sent_for_nuclide(sent, "efficiency", id, nuclide), measure.efficiency)
    and spells(sent_for_nuclide(sent, "action_level", id, nuclide), measure.action_level)
    and if area is none { measure.area == 100 } else { spells(area, measure.area) }
}

spec fn spells(value: Text?, amount: Amount) -> Bool {
  value is some(text) and Amount.read(text) == amount
}

// The wipe's own field, or else the shared one if the wipe has the shared nuclide.
spec fn sent_for_nuclide(sent: [(Text, Text)], name: Str, id: Str, nuclide: Nuclide) -> Text? {
  if filled_in(sent, "{name}.{id}") is some(own) { return own }
  shared = try nuclides.find(try filled_in(sent, "nuclide"))
  if shared.symbol == nuclide.symbol { filled_in(sent, name) } else { none }
}

spec fn is_measured(sent: [(Text, Text)]) -> Bool {
  any name: Text {
    filled_in(sent, name) is not none
      and name.cut('.').0 is "efficiency" | "area_cm2" | "action_level"
  }
}

// The value of the field with this name, unless it's blank.
spec fn filled_in(sent: [(Text, Text)], name: [u8]) -> Text? {
  last = sent.last() else return none
  if last.0 != name { return filled_in(sent[..sent.size - 1], name) }
  if last.1.is_blank() { none } else { Text(last.1.trim()) }
}

spec fn has_unique_names(sent: [(Text, Text)]) -> Bool {
  every i in 0..sent.size {
    every j in 0..i { sent[i].0 != sent[j].0 }
  }
}

// Whether a field with this name is read for the wipe `id`.
spec fn is_own_field(name: Str, id: Str) -> Bool {
  name == "nuclide.{id}"
    or name == "collected_at.{id}"
    or name == "surface.{id}"
    or name == "efficiency.{id}"
    or name == "area_cm2.{id}"
    or name == "action_level.{id}"
}

spec fn is_shared_field(name: Str) -> Bool {
  name is "nuclide" | "collected_at" | "efficiency" | "area_cm2" | "action_level"
}

spec fn Fields.hold(self, sent: [(Text, Text)]) -> Bool {
  every name: Text { @values.get(name) == filled_in(sent, name) }
}

spec fn fits(name: Str, wipe_ids: Set<Text>) -> Bool {
  is_shared_field(name) or any id: Text { wipe_ids.has(id) and is_own_field(name, id) }
}

spec fn Amounts.are_in(self, fields: Fields, scope: Scope) -> Bool {
  suffix = if scope is :wipe(id) { ".{id}" } else { "" }
  is_read(fields.values.get("efficiency{suffix}"), @efficiency)
    and is_read(fields.values.get("area_cm2{suffix}"), @area)
    and is_read(fields.values.get("action_level{suffix}"), @action_level)
}

spec fn is_read(value: Text?, amount: Amount?) -> Bool {
  if amount is some(found) { spells(value, found) } else { value is none }
}
