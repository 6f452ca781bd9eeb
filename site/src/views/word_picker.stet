// The field for a condition's words. rules/word_offers.stet says what it offers and what Enter
// takes, and this file only gets the MultiSelect widget to do that.
import widgets/combobox
import ../day
import ../rules/herd { key_of }
import ../rules/word_offers { WordOffers, offers_for }

// `typed` is kept the same as the unpicked text that the field shows.
pub view WordPicker(label: Str, column: Str, edit words: List<Text>, edit typed: Text) {
  live known = day.cattle.words_in(column).map(word => key_of(word.text))
  live offers = offers_for(@typed, @known, @words)
  live options = options_of(@offers)

  // MultiSelect keeps its own text, so the only way to empty it is to start it over, by a new key.
  var restarts = 0

  // It also comes back empty after it has been hidden, and doesn't report that.
  task forget_typed { @typed = "" }

  // While its list is open it takes the first option, and Enter doesn't get this far.
  fn enter_with_list_closed(key: KeyEvent) {
    if not key.in_text_field { return }
    whole = @offers.whole else return
    key.prevent_default()
    if whole is :to_add(word) { @words.push(word) }
    (@typed, @restarts) = ("", @restarts + 1)
  }

  <div on.keydown.enter={enter_with_list_closed(event)}>
    <combobox.MultiSelect
      key={@restarts}
      autofocus={@restarts > 0}
      aria-label={label}
      placeholder="Choose…"
      chosen={@words.map(word => option_for(word))}
      options={@options}
      no_options="Nothing else like that is in this column."
      on.search={@typed = value}
      on.change={@words = words_of(value)}
    />
  </div>
}

// MultiSelect leaves a chosen word out of its list, and Enter would then take the next. So such a
// word is listed under this value, which no word has, and which is dropped when it's picked.
const adds_nothing = ""

fn options_of(offers: WordOffers) -> List<combobox.Option> {
  first: List<combobox.Option> = match offers.whole {
    none => []
    some(:to_add(word)) => [option_for(word)]
    some(:already_chosen(word)) => [
      combobox.Option { value: adds_nothing, label: "{word} (already chosen)" },
    ]
  }

  first + offers.longer.map(word => option_for(word))
}

fn option_for(word: Str) -> combobox.Option { combobox.Option { value: word, label: word } }

fn words_of(picked: [combobox.Option]) -> List<Text> {
  picked.filter(option => option.value != adds_nothing).map(option => copy option.value)
}
