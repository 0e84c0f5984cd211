// A trek that she has drafted, and the rules for what may be added to it.
import ./projection { Entry, Knowledge, Projection }
import ./terrain { Cell }

pub const max_entries = 240

pub type Plan { pub readonly entries: List<Entry> = [] }
  claim @entries.size <= 240

pub table Refusal | message: Str {
  full            | "The plan is full."
  flat            | "The plan already leaves your suit flat."
  at_edge         | "The survey area ends here."
  unmapped        | "That ground is unmapped."
  no_sample       | "There would be no sample to drill for there."
  earth_hidden    | "Earth is forecast to be hidden there."
}

pub fn Plan.new() -> Plan { Plan {} }

pub fn Plan.room(self) -> Size { max_entries - @entries.size }

pub fn Plan.add(edit self, known: Knowledge, entry: Entry) {
  claim @entries == if succeeds { old @entries + [entry] } else { old @entries }

  way = known.project(@entries)
  end = way.end()
  if @room() == 0 { fail Refusal.full }
  if way.verdict() is :flat(_) { fail Refusal.flat }
  if entry is :act(:walk(heading)) and end.cell.neighbor(heading) is none { fail Refusal.at_edge }
  if known.after(end, entry) is none { fail Refusal.unmapped }
  if entry == :act(:drill) and (not known.undrilled.has(end.cell) or @drills_at(way, end.cell)) {
    fail Refusal.no_sample
  }

  if entry == :transmit and known.outlook(:earth, end.cell, end.turn) == :blocked {
    fail Refusal.earth_hidden
  }

  @entries.push(entry)
}

fn Plan.drills_at(self, way: Projection, cell: Cell) -> Bool {
  any i in 0..@entries.size {
    @entries[i] == :act(:drill) and way.waypoints[i].cell == cell
  }
}

pub fn Plan.remove_last(edit self) { _ = @entries.pop() }

pub fn Plan.clear(edit self) { @entries.clear() }

pub fn Plan.remove_first(edit self, count: Size) { @entries.remove_range(0, count) }
