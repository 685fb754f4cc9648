// Records what a quotation does with each word of its source.
import ./passage { Run }

pub type Fate = omitted | kept | replaced

// Keeps the words in `runs`, which may overlap and come in any order, and omits the rest.
pub fn keep_only(runs: [Run], word_count: Size) -> List<Fate> {
  require every run in runs { run.end <= word_count }
  claim result.size == word_count
  claim every word, fate in result {
    fate == if covers(runs, word) { :kept } else { :omitted }
  }

  var fates = List.filled(word_count, Fate.omitted)
  for run in runs {
    if run.first < run.end { fates[run.first..run.end].fill(:kept) }
  }

  fates
}

// Returns the unbroken runs of words that weren't omitted.
pub fn stretches(fates: [Fate]) -> List<Run> {
  claim every word, fate in fates { covers(result, word) == (fate != :omitted) }
  claim are_apart(result, fates.size)
  claim are_first_stretches(result, fates, fates.size)

  var runs = List<Run>(), first: Size = 0
  for end in 0..fates.size + 1 {
    invariant first <= end and are_apart(runs, first - 1)
    invariant every word in 0..min(first, fates.size) {
      covers(runs, word) == (fates[word] != :omitted)
    }

    invariant are_first_stretches(runs, fates, min(first, fates.size))
    invariant every word in first..end { word < fates.size and fates[word] != :omitted }

    if end < fates.size and fates[end] != :omitted { continue }
    if first < end { runs.push(Run { first, end }) }
    first = end + 1
  }

  runs
}

pub spec fn covers(runs: [Run], word: Int) -> Bool {
  any run in runs { run.first <= word < run.end }
}

// Whether each word from `first` up to `end` has this fate.
pub spec fn all_are(fate: Fate, fates: [Fate], first: Int, end: Int) -> Bool {
  0 <= first <= end <= fates.size and every word in first..end { fates[word] == fate }
}

spec fn is_shown(fates: [Fate], word: Int) -> Bool { fates.get(word) is some(:kept | :replaced) }

// Each word of the run is shown, and the words on either side of it aren't.
pub spec fn is_stretch(run: Run, fates: [Fate]) -> Bool {
  run.first < run.end
    and not is_shown(fates, run.first - 1)
    and not is_shown(fates, run.end)
    and every word in run.first..run.end { is_shown(fates, word) }
}

// The runs are the stretches before word `end`, in order, with only omitted words around them.
spec fn are_first_stretches(runs: [Run], fates: [Fate], end: Int) -> Bool {
  all_are(:omitted, fates, runs.last()?.end else 0, end) and every i, run in runs {
    is_stretch(run, fates) and all_are(:omitted, fates, runs.get(i - 1)?.end else 0, run.first)
  }
}

// The runs are in order, with at least one word between each and the next.
pub spec fn are_apart(runs: [Run], word_count: Int) -> Bool {
  (every run in runs { run.first < run.end <= word_count })
    and (every i in 1..runs.size { runs[i - 1].end < runs[i].first })
}

expect stretches([:kept, :replaced, :omitted, :kept])
  == [Run { first: 0, end: 2 }, Run { first: 3, end: 4 }]
