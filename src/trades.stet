// Who would want to trade: a sibling wants another's whole list if, by their own scores, it's
// lighter than their own.
import ./chart { Chart }
import ./household { Who }

pub data Wish { who: Who, other: Who }

pub fn wishes(chart: Chart) -> List<Wish> {
  claim every who in 0..chart.home.siblings.size {
    every other in 0..chart.home.siblings.size {
      result.has(Wish { who, other }) == (chart.load(other, who) < chart.load(who, who))
    }
  }

  var found = List<Wish>()
  for who in 0..chart.home.siblings.size {
    for other in 0..chart.home.siblings.size {
      if chart.load(other, who) < chart.load(who, who) { found.push(Wish { who, other }) }
    }
  }

  found
}

// Counts the jobs on the two lists that would go to someone who is away or too young.
pub fn blocked_jobs(chart: Chart, wish: Wish) -> Int {
  siblings = chart.home.siblings
  chart.entries.count(entry => {
    (entry.owner == wish.other and not siblings[wish.who].can_do(entry.job))
      or (entry.owner == wish.who and not siblings[wish.other].can_do(entry.job))
  })
}
