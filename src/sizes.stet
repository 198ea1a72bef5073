// Works out a lot's size figures from its graded oysters.

import ./grading { Grade }

// How many oysters of one size grade have each shape.
pub data ShapeCounts { round: Size = 0, oval: Size = 0, long: Size = 0 }

pub fn count_by_grade(grades: [Grade], size_count: Size) -> List<ShapeCounts> {
  var rows = List.filled(size_count, ShapeCounts {})
  for grade in grades {
    match grade.shape {
      :round => rows[grade.size].round += 1
      :oval => rows[grade.size].oval += 1
      :long => rows[grade.size].long += 1
    }
  }

  rows
}
