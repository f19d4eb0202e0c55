// The coming jobs that have changed hands since the earlier chart.
import ./chart { Chart }
import ./earlier { Earlier, JobName, Table, name_of }
import ./household { Who }

// None stands in where a job is flagged, new or dropped.
pub data Change { job: JobName, from: Who?, to: Who? }

// They're in no special order.
pub fn since(earlier: Earlier, chart: Chart) -> List<Change> {
  claim every change: Change {
    result.has(change) == is_change(earlier, table_of(chart), change)
  }

  owners = table_of(chart)
  jobs = earlier.owners.keys() + owners.keys().filter(job => not earlier.owners.has(job))
  var found = List<Change>()
  for at, job in jobs {
    invariant every done: Change {
      found.has(done) == (is_change(earlier, owners, done) and jobs[..at].has(done.job))
    }

    change = Change { job, from: earlier.owners.get(job), to: owners.get(job) }
    if not earlier.is_over(job.day) and change.from != change.to { found.push(change) }
  }

  found
}

spec fn is_change(earlier: Earlier, owners: Table, change: Change) -> Bool {
  change.job.day > earlier.after
    and change.from == earlier.owners.get(change.job)
    and change.to == owners.get(change.job)
    and change.from != change.to
}

fn table_of(chart: Chart) -> Table {
  claim every entry in chart.entries {
    entry.owner is none or result.has(name_of(chart.home, entry.job))
  }

  claim every name, who in result {
    any entry in chart.entries {
      name_of(chart.home, entry.job) == name and entry.owner == who
    }
  }

  var owners: Table = Map()
  for entry in chart.entries {
    if entry.owner is some(who) { owners[name_of(chart.home, entry.job)] = who }
  }

  owners
}
