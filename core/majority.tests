import random
import ./cloth { Cloth }
import ./scanner { Likeness }

table letter(mark: Mark) -> Str {
  :matches  => "."
  :departs  => "X"
  :unclear  => "?"
  :disputed => "!"
}

fn row_of(size: Size) -> List<Crossing> { List.filled_by(size, x => Crossing { x, y: 0 }) }

fn marks_of(looks: Str) -> Text {
  cloth = Cloth(looks)
  vote(row_of(looks.size), cloth.scanner()).marks.map(letter).join("")
}

test marks_of {
  "aaaa"    => "...."
  "baaa"    => "X..."
  "bbaaa"   => "XX..."
  "???baa?" => "???X..?"
  "aabb?"   => "!!!!?"
  "aabc"    => "!!!!"
  "a??b"    => "!??!"
  "?a??"    => "????"
  "????"    => "????"
}

type Look = a | b | c | smudge

test "the marks are those of a plain count" (looks: List<Look>) {
  clear = looks.filter(look => look is not :smudge)
  winner = clear.first_where(look => 2 * clear.count(other => other == look) > clear.size)

  // Not every pair is compared, so some two clear crossings have to be within 32 of each other.
  places = List.filled_by(looks.size, at => at).filter(at => looks[at] is not :smudge)
  is_seen = places.any(first => places.any(second => 0 < second - first <= 32))
  expected = looks.map(look => {
    if look is :smudge or not is_seen { return "?" }
    best = winner else return "!"
    if look == best { "." } else { "X" }
  })

  picture = looks.map(look => if look is :smudge { "?" } else { look.name }).join("")
  expect marks_of(picture) == expected.join("")
}

test "a bare majority is found among more looks than there can be nominees" (seed: u32) {
  var rng = random.new(seed)
  others = 20 + rng.below(40)
  var looks = List.filled_by(others, _ => u8(Int('A') + rng.below(26)))
  looks.grow_by(rng.below(10), '?')
  rng.shuffle(edit looks)
  looks.grow_by(others + 1, 'a')
  if rng.chance(0.5) { rng.shuffle(edit looks) }

  expected = looks.map(look => if look == 'a' { "." } else if look == '?' { "?" } else { "X" })
  expect marks_of(looks.utf8_lossy()) == expected.join("")
}

test "two clear crossings are compared if they're within 32 of each other" {
  (near, far) = ("?".repeat(31), "?".repeat(32))
  expect marks_of("a{near}a") == ".{near}."
  expect marks_of("a{far}a") == "?{far}?"
}

test "a majority is found among many more smudges" {
  expect marks_of("aaaaaaab" + "?".repeat(92)) == ".......X" + "?".repeat(92)
}

test "smudges don't crowd out the few clear crossings" {
  gap = "?".repeat(40)
  expect marks_of("aa??????????c???c" + "?".repeat(16)) == "!!??????????!???!" + "?".repeat(16)
  expect marks_of("a{gap}a{gap}a{gap}bb") == ".{gap}.{gap}.{gap}XX"
}

test "one wrong or unclear answer about a crossing doesn't change its mark" {
  cloth = Cloth("aaaaaab")
  (judged, witness, answer) = (each(3..7), each(0..3), each(Likeness.all))
  outcome = vote(row_of(7), (a, b) => {
    if a.x == judged and b.x == witness { answer } else { cloth.compare(a, b) }
  })

  expect outcome.marks.map(letter).join("") == "......X"
}

// The scanner gives the opposite answer about one pair, whichever way it's asked.
fn marks_with_wrong_pair(looks: Str, first: Size, second: Size) -> Text {
  cloth = Cloth(looks)
  outcome = vote(row_of(looks.size), (a, b) => {
    is_wrong = (a.x, b.x) == (first, second) or (b.x, a.x) == (first, second)
    if (cloth.compare(a, b) is :alike) != is_wrong { :alike } else { :different }
  })

  outcome.marks.map(letter).join("")
}

test "a fault and a sound crossing that's mistaken for it don't outvote the rest" {
  expect marks_with_wrong_pair("baaa", 0, 1) == "X..."
  expect marks_with_wrong_pair("abaab", 0, 1) == ".X..X"
}

test "one wrong pair never hides a fault or makes one, in a cell of four or more" {
  size = each(4..=7)
  looks = List.filled_by(size, _ => each("a", "b")).join("")
  if 2 * looks.count("a") <= size { return }

  for second in 1..size {
    for first in 0..second {
      for index, mark in marks_with_wrong_pair(looks, first, second).bytes {
        expect mark != if looks[index] == 'a' { 'X' } else { '.' }
      }
    }
  }
}

test "no two wrong pairs make a fault in a flawless cell of five or more" {
  size = each(5..=7)
  for one in 0..size * size {
    for other in 0..one {
      outcome = vote(row_of(size), (a, b) => {
        pair = min(a.x, b.x) * size + max(a.x, b.x)
        if pair == one or pair == other { :different } else { :alike }
      })

      expect not outcome.marks.has(:departs)
    }
  }
}

// Marks a cell's last crossing, which gets these answers about the others. They're all alike.
fn mark_after(answers: [Likeness]) -> Mark {
  last = answers.size
  vote(row_of(last + 1), (a, b) => if a.x == last { answers[b.x] } else { :alike }).marks[last]
}

test "a crossing is listed on one or two answers only if no further answer clears it" {
  answers = List.filled_by(each(3..=7), _ => each(Likeness.all))
  (first, further) = (answers[..3], answers[3..])
  different = answers.count(answer => answer is :different)
  mark = mark_after(answers)
  if first.sum(answer => answer.vote) >= 0 {
    expect mark == mark_after(first)
  } else if not further.has(:alike) or different >= 3 and answers.sum(answer => answer.vote) < 0 {
    expect mark == :departs
  } else {
    expect mark == if further.sum(answer => answer.vote) > 0 { :matches } else { :unclear }
  }
}

test "a crossing that looks like everything doesn't hide a fault" {
  cloth = Cloth("*baaaab")
  outcome =
    vote(row_of(7), (a, b) => if a.x == 0 or b.x == 0 { :alike } else { cloth.compare(a, b) })
  expect outcome.marks.map(letter).join("") == ".X....X"
}

test "two blurred crossings that only match each other don't settle a tie" {
  cloth = Cloth("aaabbb??")
  outcome =
    vote(row_of(8), (a, b) => if a.x > 5 and b.x > 5 { :alike } else { cloth.compare(a, b) })
  expect outcome.witnesses.is_empty()
}

test "a group that can't be compared with the majority is unclear, and isn't faulty" {
  outcome = vote(row_of(4), (a, b) => if a.x / 2 == b.x / 2 { :alike } else { :unclear })
  expect outcome.marks.map(letter).join("") == "..??"
}

test "a sound crossing takes two comparisons to nominate, and two to judge" {
  var asked = 0
  _ = vote(row_of(1000), (_, _) => {
    asked += 1
    :alike
  })

  expect asked <= 4000
}

test "a fault takes three comparisons more, however large its cell is" {
  cloth = Cloth("a".repeat(1000) + "b")
  var asked = 0
  _ = vote(row_of(1001), (a, b) => {
    asked += Int(a.x == 1000)
    cloth.compare(a, b)
  })

  expect asked == 4 + 3
}

test "a false fault is cleared by one clear answer among any number of unclear ones" {
  expect mark_after(
    List.filled(2, Likeness.different) + List.filled(500, Likeness.unclear) + [:alike]
  ) == :matches
}

test "the comparisons for an unclear cell grow only in line with its size" {
  var asked = 0
  _ = vote(row_of(1000), (_, _) => {
    asked += 1
    :unclear
  })

  expect asked <= 32_000
}

// The scanner can only compare two crossings of the same group.
data Patch { group: Int, look: Int }

test "the commonest look wins, whatever smudges and other groups come before it" (seed: u32) {
  var rng = random.new(seed), patches = List<Patch?>()
  for _ in 0..rng.below(12) {
    patches.grow_by(2 + rng.below(3), Patch { group: rng.below(4), look: rng.below(3) })
    patches.grow_by(rng.below(8), none)
  }

  commonest = Patch { group: 0, look: 0 }
  for _ in 0..patches.size + 2 {
    patches.push(commonest)
    patches.grow_by(rng.below(3), none)
  }

  outcome = vote(row_of(patches.size), (a, b) => {
    (first, second) = (patches[a.x], patches[b.x])
    if first is none or first?.group != second?.group { return :unclear }
    if first == second { :alike } else { :different }
  })

  expected = patches.map(patch => {
    if patch == commonest { "." } else if patch?.group == commonest.group { "X" } else { "?" }
  })

  expect outcome.marks.map(letter).join("") == expected.join("")
}
