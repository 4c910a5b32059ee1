import ./cloth { Cloth }
import ./scanner { Likeness }

// Cell n's witnesses are the first few crossings of pick n.
fn witnesses_of(cell: Size, count: Size) -> List<Crossing> {
  List.filled_by(count, x => Crossing { x, y: cell })
}

fn looks_of(cells: Str) -> List<Size> {
  cloth = Cloth(cells.replace(" ", "\n"))
  majorities = List.filled_by(cloth.rows.size, cell => witnesses_of(cell, cloth.rows[cell].size))
  describe(majorities, cloth.scanner()).filter_map(cell => cell?.look)
}

test looks_of {
  "aa bb aa cc bb" => [0, 1, 0, 2, 1]
  "aa ?a a?"       => [0, 0, 0]
  "aa ?? ?? aa"    => [0, 1, 2, 0]
}

test "two cells share a look only if more of the clear verdicts are alike than different" {
  answers = [each(Likeness.all), each(Likeness.all), each(Likeness.all)]
  cells = describe([witnesses_of(0, 3), witnesses_of(1, 3)], (at, _) => answers[at.x])
  is_shared =
    answers.count(answer => answer is :alike) > answers.count(answer => answer is :different)
  expect cells.filter_map(cell => cell?.look) == [0, if is_shared { 0 } else { 1 }]
}

test "a cell that has no majority is unknown, and takes no look's number" {
  cells = describe([[], witnesses_of(1, 2)], (_, _) => :alike)
  expect cells == [none, Cell { look: 0, example: Crossing { x: 0, y: 1 } }]
}

test "any one clear pair of witnesses settles whether two cells share a look" {
  (first, second, answer) = (each(0..4), each(0..6), each(Likeness.alike, Likeness.different))
  cells = describe([witnesses_of(0, 6), witnesses_of(1, 4)], (a, b) => {
    if a.x == first and b.x == second { answer } else { :unclear }
  })

  expect cells.filter_map(cell => cell?.look) == [0, if answer is :alike { 0 } else { 1 }]
}

test "a witness that matched by mistake doesn't decide its cell's look" {
  expect looks_of("baaaaaaaaa aaaaaaaaaa abbbbbbbbb oaaaaaaaaa") == [0, 0, 1, 0]
}

// Returns the position of the example among one cell's witnesses.
fn example_of(looks: Str) -> Int? {
  cloth = Cloth(looks)
  cell = try describe([witnesses_of(0, looks.size)], cloth.scanner())[0]
  cell.example.x
}

test example_of {
  "a"          => 0
  "ab"         => 0
  "oaa"        => 1
  "o?aaa"      => 2
  "oooaaaaaaa" => 3
}
