// The counting that takes a majority of the verdicts to a majority of the marks.

part of majority

proof fn marks_count_as_verdicts(marks: [Mark], verdicts: [Verdict], is_clear: [Bool]) {
  require marks.size == verdicts.size, is_clear.size == verdicts.size
  require every index, verdict in verdicts {
    (verdict is not :alike or marks[index] is :matches)
      and (marks[index] is :unclear or is_clear[index])
  }

  claim marks.count(mark => mark is :matches) >= verdicts.count(verdict => verdict is :alike)
  claim marks.count(mark => mark is not :unclear) <= is_clear.count(clear => clear)

  if marks.is_empty() { return }
  rest = marks.size - 1
  marks_count_as_verdicts(marks[..rest], verdicts[..rest], is_clear[..rest])
}
