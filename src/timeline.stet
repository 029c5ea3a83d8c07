// One lane's loads, in batches, so that finding those of a few hours doesn't read a year of them.
import ../share/occupant { Occupant }
import ../share/placement { Stay, span_of }

// The label is how an offer names the load, such as "Lidl (Ann)".
pub data Entry { occupant: Occupant, label: Text }

type Batch { entries: List<Entry>, span: Stay }
  claim every entry in @entries { @span.covers(entry.occupant.placement.stay) }

pub type Timeline { batches: List<Batch> = [] }

pub spec fn Timeline.entries(self) -> [Entry] { @batches.flat_map(it => it.entries) }

const batch_size = 32

// It's right for any order, and quick if the entries come in order of time.
pub fn Timeline.new(entries: [Entry]) -> Timeline {
  claim identical(result.entries(), entries)

  var batches = List<Batch>(), done = 0
  while done < entries.size {
    invariant 0 <= done <= entries.size
    invariant identical(batches.flat_map(it => it.entries), entries[..done])

    end = min(done + batch_size, entries.size)
    batches.push(batch_of(entries[done..end]))
    done = end
  }

  Timeline { batches }
}

fn batch_of(entries: [Entry]) -> Batch {
  require entries.size > 0
  claim identical(result.entries, entries)

  Batch { entries, span: span_of(entries.map(it => it.occupant.placement.stay)) else never }
}

// The other loads that are there at some time in this one's stay.
pub fn Timeline.beside(self, load: Occupant) -> List<Entry> {
  claim identical(result, @entries().filter(it => it.is_beside(load)))

  var found = List<Entry>()
  for done, batch in @batches {
    invariant identical(
      found,
      @batches[..done].flat_map(it => it.entries).filter(it => it.is_beside(load)),
    )

    if batch.span.overlaps(load.placement.stay) {
      found += batch.entries.filter(it => it.is_beside(load))
    }
  }

  found
}

pub fn Entry.is_beside(self, load: Occupant) -> Bool {
  @occupant.placement.stay.overlaps(load.placement.stay) and @occupant.id != load.id
}
