// The shops that were finished in this browser.
//
// Each puzzle has a key of its own, so that neither damage nor another tab's save can reach the
// rest.
import json { Json }
import ./rules/catalog { Choice }

// A shop that was finished later has a higher number. A clock could be set back.
data Entry { code: Text, number: u32 }
Entry is Json { is_saved = true }

const key_prefix = "built/"

fn key_of(shop: Choice) -> Text { "{key_prefix}{shop.id()}" }

// The latest finished comes first.
pub fn list() -> List<Choice> {
  sound_entries().sorted_by(((_, number)) => -Int(number)).map(((shop, _)) => shop)
}

// Returns false if the browser won't save it.
pub fn add(shop: Choice) -> Bool {
  number = sound_entries().filter_map(((_, other)) => other.checked_add(1)).max() else 0
  Storage.set(:local, key_of(shop), json.encode(Entry { code: shop.code(), number }))
}

// Returns false if the browser won't save the new one, and the old one then stays.
pub fn replace_with(earlier: Choice, shop: Choice) -> Bool {
  claim before remove(removed) { add(shop) returned true and key_of(removed) != key_of(shop) }

  is_saved = add(shop)
  if is_saved and key_of(earlier) != key_of(shop) { remove(earlier) }
  is_saved
}

pub fn remove(shop: Choice) {
  claim before Storage.set(_, key, _) { key.starts_with("built/") }

  _ = Storage.set(:local, key_of(shop), none)
}

fn sound_entries() -> List<(Choice, u32)> {
  Storage.keys(:local).filter(key => key.starts_with(key_prefix)).filter_map(key => read(key))
}

fn read(key: Str) -> (Choice, u32)? {
  entry = try json.try_decode<Entry>(try Storage.get(:local, key))
  shop = try Choice.from_code(entry.code)
  if shop is :built(_) and key_of(shop) == key { (shop, entry.number) } else { none }
}
