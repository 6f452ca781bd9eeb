import ./fixtures { small_herd, small_outline }
import ./herd_list
import ./route

fn links_of(list: Str, pairing: Pairing = :kept(Rule {})) -> Links {
  links_in(herd_list.read(list), pairing)
}

test "a calf may wear its mother's number" {
  expect links_of("Tag,Dam\n14a,14A\n14A,").kept == [Link { calf: 0, mother: 1 }]
}

test "an animal that names its own tag is called a calf only if another has that tag as its own" {
  herd = herd_list.read("Tag,Dam\n14A,9\n14a,14A\n601,14A\n15,15\n15,15\n?,?\n?,")
  expect labels_in(herd) == ["14A", "14a's calf", "601", "15", "15", "?", "?"]
}

test "a calf whose mother isn't listed is reported, and one with two candidates is linked to both" {
  links = links_of("Tag,Dam\n1,\n1,\n2,1\n3,77\n4,4\n5,?")
  expect links.kept == [Link { calf: 2, mother: 0 }, Link { calf: 2, mother: 1 }]
  expect links.motherless == [3, 4]
}

test "a calf whose mother's tag is in doubt is reported" {
  expect links_of("Tag,Dam\n14,\n1,14?\n2,#REF!\n3,—").motherless == [1, 2]
}

test "only calves that are surely weaned may leave their mothers" {
  list = "Tag,Dam,Wean\n1,,\n2,1,yes\n3,1,no\n4,1,"
  expect links_of(list, :kept(Rule.word("Wean", "no"))).kept.map(link => link.calf) == [2, 3]
  expect links_of(list, :all_weaned) == Links {}
  expect links_of("Tag,Sex\n1,cow") == Links {}
}

test "a doubtful Dam counts unless the calf is surely weaned, and a blank only if it surely isn't" {
  list = "Tag,Dam,Wean\n0,?,yes\n1,?,no\n2,?,\n3,,yes\n4,,no\n5,,"
  kept = Pairing.kept(Rule.word("Wean", "no"))
  expect links_of(list, kept).untraced == [1, 2, 4]
  expect links_of(list.replace("Dam", "Note"), kept) == Links {}
}

test "a pair that meets again in one pen isn't apart" {
  herd = small_herd()
  ends = herd.animals.map(animal => route.pen_for(small_outline(), animal))

  // Steer 13 and his open mother both go to the sale pen.
  expect apart(links_in(herd, :kept(Rule {})).kept, ends).map(link => link.calf) == [4, 5, 7, 8]
}

// `number` is which tag is meant, or 0 for none.
table Tag | text: Str | number: Int {
  blank   | ""        | 0
  unsure  | "?"       | 0
  small   | "7a"      | 1
  capital | " 7A"     | 1
  prefix  | "7"       | 2
  longer  | "77"      | 3
}

test "a pasted list's links are those that its tags say" (rows: List<(Tag, Tag)>) {
  if rows.is_empty() { return }
  var expected = Links {}
  for calf, (own, dam) in rows {
    has_calved = own.number != 0 and rows.any(row => row.1.number == own.number)
    if dam == :unsure and not has_calved { expected.untraced.push(calf) }
    if dam.number == 0 { continue }
    for mother, (tag, granddam) in rows {
      if tag.number == dam.number and granddam.number != dam.number {
        expected.kept.push(Link { calf, mother })
      } else if tag.number == dam.number and mother != calf {
        expected.doubtful.push(Link { calf, mother })
      }
    }

    if expected.kept.last()?.calf != calf { expected.motherless.push(calf) }
  }

  lines = rows.map(((tag, dam)) => "{dam.text},red,{tag.text}")
  expect links_of("Mother,Hide,Ear tag\n{lines.join("\n")}") == expected
}
