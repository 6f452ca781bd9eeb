// A herd that's small enough to sort by hand, and ways to build outlines for it.
import ./bonds { paired_up }
import ./herd { Herd }
import ./herd_list
import ./links { Pairing, links_in }
import ./moves { Place }
import ./outline { Branch, Outline }
import ./plan { Plan }
import ./rule { Rule }

pub const small_list = """
  Tag,Class,Sex,Preg,Dam
  1,cow,,bred,
  2,cow,,bred,
  3,cow,,open,
  4,cow,,?,
  11,calf,steer,,1
  12,calf,steer,,2
  13,calf,steer,,3
  14,calf,heifer,,4
  15,calf,heifer,,4
  90,bull,,,
  """

pub fn small_herd() -> Herd { herd_list.read(small_list) }

pub fn empty_plan() -> Plan {
  Plan { title: "", herd_list: small_list, outline: Outline([]), pens: Map(), pairing: :all_weaned }
}

pub const five_head = "Tag,Class\n1,cow\n2,cow\n3,cow\nB1,bull\nS1,steer"

// Cow 3 has twins, and cow 4 is dry.
pub const pairs_list = """
  Tag,Class,Sex,Weight,Preg,Dam
  1,cow,,1200,bred,
  2,cow,,1150,open,
  3,cow,,1300,bred,
  4,cow,,1250,open,
  601,calf,steer,520,,1
  602,calf,heifer,380,,2
  603,calf,steer,390,,3
  604,calf,heifer,450,,3
  B1,bull,,1900,,
  """

// With every pair kept, only the two that wear 8 are a clear one.
pub const tangled_list = """
  Tag,Class,Dam
  1,cow,
  2,cow,1
  601,calf,2
  5,cow,
  5,cow,
  605,calf,5
  606,calf,99
  607,calf,?
  8,cow,
  8,calf,8
  """

pub fn paired_herd(list: Str, pairing: Pairing = :kept(Rule {})) -> Herd {
  herd_as_read = herd_list.read(list)
  paired_up(herd_as_read, pairing, links_in(herd_as_read, pairing))
}

pub fn ending(id: Int, column: Str, word: Str, pen: Int) -> Branch {
  Branch { id, name: word, rule: Rule.word(column, word), next: :pen(pen) }
}

pub fn fork(id: Int, column: Str, word: Str, take below: List<Branch>) -> Branch {
  Branch { id, name: word, rule: Rule.word(column, word), next: :sorts(below) }
}

// Nothing takes the bull, and cow 4 has had no pregnancy check.
pub fn small_outline() -> List<Branch> {
  [
    fork(1, "Class", "cow", [ending(2, "Preg", "open", 1), ending(3, "Preg", "bred", 2)]),
    fork(4, "Class", "calf", [ending(5, "Sex", "steer", 1), ending(6, "Sex", "heifer", 3)]),
  ]
}

// These types draw herds and outlines from so few words that rules often overlap.
pub type Mark = red | black | white | unknown
pub type Choice = Int where 0 <= it < 6
pub data Twig { parent: Choice, is_by_face: Bool, mark: Mark, is_negated: Bool, pen: Choice? }

pub fn drawn_herd(marks: [(Mark, Mark)]) -> Herd {
  rows = marks.map(((hide, face)) => "x,{hide.name},{face.name}")
  herd_list.read("Tag,Hide,Face\nx,red,white\n{rows.join("\n")}")
}

pub fn drawn_outline(twigs: [Twig]) -> List<Branch> {
  var branches = List<Branch>()
  for at, twig in twigs {
    words: List<Text> = [twig.mark.name]
    rule = Rule.of(
      if twig.is_by_face { "Face" } else { "Hide" },
      if twig.is_negated { :none_of(words) } else { :one_of(words) },
    )
    branch = Branch {
      id: at + 1,
      name: "{at + 1}",
      rule,
      next: if twig.pen is some(pen) { :pen(pen) } else { :sorts([]) },
    }

    if not moves.put_in(edit branches, branch, Place { parent: twig.parent }) {
      branches.push(branch)
    }
  }

  branches
}
