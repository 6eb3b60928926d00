// The stars that each puzzle has earned, which are kept in the browser.
import json { Json }
import storage
import ./rules/catalog { Choice, job_count }
import ./rules/game { Stars }

// The keys are the puzzles' ids.
data Scores { stars: Map<Text, Stars> = Map() }
Scores is Json { is_saved = true }

data UncheckedScores { stars: json.RawJson? = none }
UncheckedScores is Json

live saved = storage.slot("scores", Scores {}, from_text: read_scores)

// Decoding the text as it stands would lose every score to one that's damaged, so the damaged ones
// are left out first. The rest are written out and decoded, and not just put in a Map, because Stet
// has to see Scores read from JSON to check that later versions can read what's saved (saved/).
fn read_scores(text: Str) -> Scores? {
  unchecked = (try json.try_decode<UncheckedScores>(text)).stars else return Scores {}
  var scores = members_named_once(unchecked) catch _ { return none }
  scores.retain((_, score) => json.try_decode<Stars>(score.text()) is not none)
  json.try_decode<Scores>(json.fill(`{"stars":?}`, scores))
}

// Decoding it as a Map would fail whole at a repeated name.
fn members_named_once(object: json.RawJson) -> Map<Text, json.RawJson> {
  options = json.Options { allow_duplicates: true, keep_deeper_raw: true }
  parsed = json.parse_with(object.text(), options)
  var members = Map<Text, json.RawJson>(), repeated = Set<Text>()
  for member in parsed.root().entries() {
    if members.has(member.name) { repeated.add(member.name) }
    members[member.name] = member.value.raw()
  }

  members.retain((name, _) => not repeated.has(name))
  members
}

// It's 0 for a puzzle that hasn't been solved.
pub fn stars_for(choice: Choice) -> Int { @saved.value.stars.get(choice.id()) else 0 }

pub fn record(choice: Choice, stars: Stars) {
  id = choice.id()
  @saved.change(it => it.stars[id] = max(stars, it.stars.get(id) else stars))
}

pub fn first_unsolved_job() -> Choice? {
  for number in 1..=job_count {
    if stars_for(:job(number)) == 0 { return :job(number) }
  }

  none
}
