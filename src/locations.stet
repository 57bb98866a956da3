// The names that an example gives to places, as in SCHOOL@school=a, and later GO@school.
import ./dictionary { Dictionary }
import ./score { Detail, written }
import ./source { Word }

pub type Locations { places: Map<Text, Text> = Map() }

pub fn Locations.new() -> Locations { Locations {} }

// The detail is marked as written, and has the place that this word stands for.
pub spec fn Locations.means(self, word: Word, detail: Detail) -> Bool {
  detail.origin == :written and match detail.alias {
    some(name) => name == word.text.cut('=').0 and @places.get(name) == detail.value
    none => detail.value == word.text
  }
}

// Every name that was given by then still stands for the same place.
pub spec fn Locations.keeps(self, earlier: Locations) -> Bool {
  every name, place in earlier.places { @places.get(name) == place }
}

// Reads a place, a name that was given earlier, or name=place, which gives one.
pub fn Locations.resolve(edit self, word: Word, lexicon: Dictionary) -> Detail {
  // Once given, a name stands for the same place to the end of the example.
  claim every name, place in old @places { @places.get(name) == place }
  claim if succeeds { @means(word, result) }
  claim if succeeds and word.text.cut('=').1 is some(place) { result.value == place }

  (first, second) = word.cut('=')
  name = first.name()
  if second is some(place) { @give_name(first, lexicon.listed(:place, place), lexicon) }

  if @places.get(name) is some(place) { return Detail { ..written(place), alias: name } }
  if not lexicon.has(:place, name) {
    fail word.problem(
      "'{name}' isn't among the dictionary's places, and hasn't been named in this example"
    )
  }

  written(name)
}

fn Locations.give_name(edit self, name: Word, place: Str, lexicon: Dictionary) {
  if lexicon.has(:place, name.text) {
    fail name.problem("'{name.text}' is already a place in the dictionary")
  }

  if @places.get(name.text) is some(earlier) and earlier != place {
    fail name.problem("'{name.text}' already names {earlier} in this example")
  }

  @places[name.text] = place
}
