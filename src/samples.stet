// Numbered samples. Each is drawn once, and asking for it again gives the picks that were saved.
//
// They're kept in a log that only grows. A sample is a row of its number, its count of picks and
// whether it allows repeats, and then a row for each pick: the field, its weight and the total.
import random
import ./classes { Whole }
import ./draws { Dice, Pick, Request }
import ./fields { Field, Tables }
import ./pager { Traffic }
import ./survey { Survey }

pub data Sample { number: Whole, request: Request, picks: List<Pick> }

pub data NoSuchSample { number: Whole }

// The sample's number is taken, by one that was drawn for this other request.
pub data AlreadyDrawn { number: Whole, request: Request }

data Generator { state: random.Rng }

Generator is Dice {
  fn below(edit self, limit: Int) -> Whole { @state.below(limit) }
}

pub fn find(edit survey: Survey, number: Whole) -> Sample? {
  start = try survey.catalog.sample_starts.get(edit survey.pages, number)
  read_sample(edit survey, start)
}

// Returns every sample, in the order that they were drawn.
pub fn all(edit survey: Survey) -> List<Sample> {
  var found = List<Sample>(), start = 0
  while start < survey.catalog.log.count {
    sample = read_sample(edit survey, start)
    start += 1 + sample.picks.size
    found.push(sample)
  }

  found
}

fn read_sample(edit survey: Survey, start: Int) -> Sample {
  [number, count, repeats] = survey.catalog.log.get(edit survey.pages, start)
  var picks = List<Pick>()
  for position in start + 1..=start + count {
    [id, weight, total] = survey.catalog.log.get(edit survey.pages, position)
    picks.push(Pick { field: Field { id, weight }, total })
  }

  Sample { number, request: Request { count, allows_repeats: repeats == 1 }, picks }
}

// Returns the sample of this number. If there's none yet, it draws one and commits it.
pub fn find_or_draw(take survey: Survey, number: Whole, request: Request) -> (Sample, Traffic) {
  // A sample that has been saved is never drawn again.
  claim before draws.draw_sample(_) {
    last find(_, sought) returned saved and sought == number and saved is none
  }

  if find(edit survey, number) is some(saved) {
    if saved.request != request { fail AlreadyDrawn { number, request: saved.request } }
    return (saved, survey.pages.traffic())
  }

  var generator = Generator { state: survey.catalog.generator }
  picks = with Tables = edit survey, Dice = edit generator { draws.draw_sample(request) }
  sample = Sample { number, request, picks }
  record(edit survey, sample, generator.state)
  (sample, survey.commit())
}

// The picks and the generator's next state go into the same transaction.
fn record(edit survey: Survey, sample: Sample, generator: random.Rng) {
  edit catalog = survey.catalog
  catalog.generator = generator
  catalog.sample_starts.put(edit survey.pages, sample.number, catalog.log.count)
  catalog.log.push(edit survey.pages, [
    sample.number,
    sample.picks.size,
    Int(sample.request.allows_repeats),
  ])
  for pick in sample.picks {
    catalog.log.push(edit survey.pages, [pick.field.id, pick.field.weight, pick.total])
  }
}
