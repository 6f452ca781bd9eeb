// Which of a column's words are offered for the text that's typed, and which of them Enter takes.
import ./herd { key_of }

// Enter adds a whole word, or does nothing if the condition has it already.
pub type WholeWord = to_add(Text) | already_chosen(Text)

// `whole` is the word that the text spells, and `longer` has those that it's only part of. A whole
// word heads the list, and Enter takes it even while the list is closed. With none, Enter takes the
// first of the others that the open list shows.
pub data WordOffers { whole: WholeWord?, longer: List<Text> }

// The column's `known` words and the condition's `chosen` ones are keys, as `key_of` gives them.
pub fn offers_for(typed: Str, known: [Text], chosen: [Text]) -> WordOffers {
  wanted = key_of(typed)
  longer = known.filter(word => word.contains(wanted) and word != wanted)
  if not known.has(wanted) { return WordOffers { whole: none, longer } }
  WordOffers {
    whole: if chosen.has(wanted) { :already_chosen(wanted) } else { :to_add(wanted) },
    longer,
  }
}

test offers_for {
  " Bred", ["not bred", "bred", "open"], [] => WordOffers { whole: :to_add("bred"), longer: ["not bred"] }
  "bred", ["bred"], ["bred"]                => WordOffers { whole: :already_chosen("bred"), longer: [] }
  "red", ["not bred", "open", "bred"], []   => WordOffers { whole: none, longer: ["not bred", "bred"] }
  "", ["bred", "open"], []                  => WordOffers { whole: none, longer: ["bred", "open"] }
  "late", ["bred"], ["late"]                => WordOffers { whole: none, longer: [] }
}
