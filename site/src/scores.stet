// The stars that each puzzle has earned, which are kept in the browser.
import json { Json }
import storage
import ./rules/catalog { Choice, job_count }
import ./rules/game { Stars }

// The keys are the puzzles' codes.
data Scores { stars: Map<Text, Stars> = Map() }
Scores is Json

live saved = storage.slot("scores", Scores {})

// It's 0 for a puzzle that hasn't been solved.
pub fn stars_for(choice: Choice) -> Int { @saved.value.stars.get(choice.code()) else 0 }

pub fn record(choice: Choice, stars: Stars) {
  code = choice.code()
  @saved.change(it => it.stars[code] = max(stars, it.stars.get(code) else stars))
}

pub fn first_unsolved_job() -> Choice? {
  for number in 1..=job_count {
    if stars_for(:job(number)) == 0 { return :job(number) }
  }

  none
}
