// The animals, and what the herd list says about each.
import unicode
import extra/text_order

// What one cell of the list says. `unsure` is a mark such as "?". A `word` has the cell's key, and
// the whole part of its number if it has one.
pub type Detail = blank | unsure | word(key: Text, number: Int?)

// `cells` is the animal's row as it was written. `details` is the same by each column's key. The
// list alone doesn't settle its `bond`, which is unclear until `bonds.paired_up` works it out.
pub data Animal { tag: Text, cells: List<Text>, details: Map<Text, Detail>, bond: Bond = :unclear }

pub type Role = cow | calf
pub type Bond = unclear | single | paired(role: Role, pair: Frozen<Pair>)

// A clear pair, which is a cow and all the calves that are kept with her.
pub data Pair { cow: Relative, calves: List<Relative> }

// `at` is a position in the herd's list.
pub data Relative { at: Size, details: Map<Text, Detail> }

// The first and last lines of a row that takes several in the list.
pub data WrappedRow { first: Int, last: Int, is_headings: Bool }

// The columns are the rancher's own. Only the one for tags and the one for mothers mean anything
// to the page.
pub data Herd {
  columns: List<Text> = [],
  tag_column: Size = 0,
  mother_column: Size? = none,
  animals: List<Animal> = [],
  wrapped_rows: List<WrappedRow> = [],
}

const placeholders: List<Text> = ["na", "n/a", "#n/a", "unk", "unknown", "tbd"]
const weight_units: List<Text> = ["lbs", "lb", "kg", "#"]

// Headings, tags and words are compared by their keys, so that "Steer" and " steer" are the same.
pub fn key_of(text: Str) -> Text { unicode.name_key(text) }

pub fn Detail.of(cell: Str) -> Detail {
  key = key_of(cell)
  if key.is_empty() { return :blank }
  if says_nothing(key) or is_in_doubt(key) { return :unsure }
  :word(key, whole_number(key))
}

// A tag that's in doubt, such as "14?", is still looked for, so that its calf isn't passed over.
pub fn tag_key(cell: Str) -> Text? {
  key = key_of(cell)
  if says_nothing(key) { none } else { key }
}

fn says_nothing(key: Str) -> Bool {
  if placeholders.has(key.replace(".", "")) { return true }
  for mark in key.chars {
    if not "?-–—_.… ".contains("{mark}") { return false }
  }

  true
}

// That's a guess such as "bred?", or a spreadsheet's error such as "#REF!".
fn is_in_doubt(key: Str) -> Bool {
  key.contains("?") or (key.starts_with("#") and key.ends_with("!"))
}

// Reads "540", "1,250 lb" or "549.5". Limits are whole numbers, so rounding down never moves an
// animal across one. Other units aren't dropped, since "8 mo" isn't more than "3 yr".
fn whole_number(text: Str) -> Int? {
  unit = weight_units.first_where(it => text.ends_with(it)) else ""
  (whole, fraction) = text[..text.size - unit.size].trim().cut('.')
  groups = whole.split(',').list()
  if groups[1..].any(group => group.size != 3) { return none }
  if not (fraction else "").bytes.all(byte => byte.is_digit()) { return none }
  groups.join("").parse_digits(10)
}

type Unit = kilograms | other

// Returns none if the animal has no number there.
fn Animal.unit_under(self, column: Str) -> Unit? {
  some(:word(key, some(_))) = @details.get(column) else return none
  if says_kilograms(key) { :kilograms } else { :other }
}

fn says_kilograms(key: Str) -> Bool { key.ends_with("kg") }

// A limit can't compare kilograms with a column's other numbers, so there they become mere words.
pub fn Herd.set_kilograms_aside(edit self) {
  claim @has_one_unit_a_column()

  // Nothing else changes.
  claim identical(self, Herd { ..old self, animals: @animals })
  claim @animals.size == old @animals.size and every at, was in old @animals {
    @animals[at].tag == was.tag and @animals[at].cells == was.cells and every column in @columns {
      key = key_of(column)
      is_odd = was.unit_under(key) == :kilograms
        and any it in old @animals { it.unit_under(key) == :other }
      @animals[at].details.get(key)
        == if is_odd { as_word(was.details.get(key)) } else { was.details.get(key) }
    }
  }

  keys = @columns.map(column => key_of(column))
  not_metric = keys.filter(key => @animals.any(it => it.unit_under(key) == :other))
  for edit animal in @animals { animal.drop_kilograms(not_metric) }
}

fn Animal.drop_kilograms(edit self, columns: [Text]) {
  claim @tag == old @tag and @cells == old @cells
  claim every column: Text {
    is_odd = columns.has(column) and old @unit_under(column) == :kilograms
    was = old @details.get(column)
    @details.get(column) == if is_odd { as_word(was) } else { was }
  }

  for column in columns {
    some(:word(key, _)) = @details.get(column) else continue
    if says_kilograms(key) { @details[column] = :word(copy key, none) }
  }
}

spec fn as_word(detail: Detail?) -> Detail? {
  if detail is some(:word(key, _)) { :word(key, none) } else { detail }
}

// No limit is ever held against both kilograms and pounds.
pub spec fn Herd.has_one_unit_a_column(self) -> Bool {
  every column in @columns {
    (every it in @animals { it.unit_under(key_of(column)) != :kilograms })
      or (every it in @animals { it.unit_under(key_of(column)) != :other })
  }
}

pub fn Herd.has_column(self, column: Str) -> Bool {
  @columns.any(heading => key_of(heading) == key_of(column))
}

pub data Word { text: Text, head: Int }

// Returns the different words in a column, as each was first written, with how many animals have
// it.
pub fn Herd.words_in(self, column: Str) -> List<Word> {
  at = @columns.find_where(heading => key_of(heading) == key_of(column)) else return []
  var words = Map<Text, Word>()
  for animal in @animals {
    :word(key, _) = Detail.of(animal.cells[at]) else continue
    words.get_or_insert(key, Word { text: animal.cells[at], head: 0 }).head += 1
  }

  words.values()
}

// Returns the middle number of a column that's mostly numbers, and none for any other column.
// Kilograms that have been set aside are passed over, like any missing detail.
pub fn Herd.median_of(self, column: Str) -> Int? {
  key = key_of(column)
  var numbers = List<Int>(), others = 0
  for animal in @animals {
    some(:word(word, number)) = animal.details.get(key) else continue
    if number is some(found) {
      numbers.push(found)
    } else if not says_kilograms(word) {
      others += 1
    }
  }

  if numbers.size <= others { return none }
  numbers.sorted()[numbers.size / 2]
}

// Returns the tags of the animals at these positions, in the order that someone would look them up.
pub fn Herd.tags_of(self, members: [Int]) -> List<Text> {
  in_lookup_order(members.map(at => copy @animals[at].tag))
}

pub fn in_lookup_order(tags: [Text]) -> List<Text> {
  tags.sorted_by(tag => text_order.sort_key(tag))
}
