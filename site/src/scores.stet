// The stars that each puzzle has earned, which are kept in the browser.
import json { Json }
import storage
import ./rules/catalog { Choice, job_count }
import ./rules/game { Stars }

// The keys are the puzzles' ids.
data Scores { stars: Map<Text, Stars> = Map() }
Scores is Json { is_saved = true }

data UncheckedScores { stars: Map<Text, json.RawJson> = Map() }
UncheckedScores is Json

live saved = storage.slot("scores", Scores {}, from_text: read_scores)

// A damaged score is left out first, so that it costs no other.
fn read_scores(text: Str) -> Scores? {
  var unchecked = try json.try_decode<UncheckedScores>(text)
  unchecked.stars.retain((_, score) => json.try_decode<Stars>(score.text()) is not none)
  json.try_decode<Scores>(json.encode(unchecked))
}

// It's 0 for a puzzle that hasn't been solved.
pub fn stars_for(choice: Choice) -> Int { @saved.value.stars.get(choice.id()) else 0 }

pub fn record(choice: Choice, stars: Stars) {
  id = choice.id()
  @saved.change(it => it.stars[id] = max(stars, it.stars.get(id) else stars))
}

pub fn first_unsolved_job() -> Choice? {
  for number in 1..=job_count {
    if stars_for(:job(number)) == 0 { return :job(number) }
  }

  none
}
