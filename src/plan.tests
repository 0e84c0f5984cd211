import ./fixtures { after, with_rock }

const east = Entry.act(:walk(:east))
const west = Entry.act(:walk(:west))
const drill = Entry.act(:drill)
const rest = Entry.act(:rest)

fn drafted(known: Knowledge, entries: [Entry]) -> Plan {
  var draft = Plan()
  for entry in entries { draft.add(known, entry) }
  draft
}

test "a step is refused onto unmapped ground, and off the edge" {
  known = Knowledge.of(after([:walk(:south), :walk(:north)]))
  var northward = drafted(known, List.filled(18, Entry.act(:walk(:north))))
  expect northward.add(known, :act(:walk(:north))) fails :unmapped
  var southward = drafted(known, List.filled(19, Entry.act(:walk(:south))))
  expect southward.add(known, :act(:walk(:south))) fails :at_edge
}

test "a sample can be drilled once, counting the plan's own drillings" {
  known = Knowledge.of(after([]))
  expect drafted(known, [drill]) fails :no_sample
  expect drafted(known, [west, drill, east, east, drill]).entries.size == 5
  expect drafted(known, [west, drill, east, west, drill]) fails :no_sample
  expect drafted(Knowledge.of(with_rock()), [drill]) fails :no_sample

  var draft = drafted(known, [west, drill])
  draft.remove_last()
  draft.add(known, drill)
  expect draft.entries == [west, drill]
}

test "a transmission is refused only where Earth is forecast hidden" {
  known = Knowledge.of(after([]))
  expect known.outlook(:earth, fixtures.lander, 0) == :uncertain
  expect drafted(known, [:transmit, east, west, :transmit]).entries.size == 4
  expect drafted(known, [east, :transmit]) fails :earth_hidden
}

test "nothing is added to a flat plan, or a full one, where transmissions count too" {
  known = Knowledge.of(after([]))
  entry = each(west, rest, drill, Entry.transmit)
  var flat = drafted(known, [east] + List.filled(48, rest))
  expect flat.add(known, entry) fails :flat
  var full = drafted(known, [west] + List.filled(239, Entry.transmit))
  expect full.add(known, entry) fails :full
}
