// Sorts the labeled regions into the size table and the lists of those that get no grade.

import ./grading { Grade, Verdict }
import ./grid { Grid }
import ./tally { Tally, area_of, tally_labels }

// The pixels that have one label.
pub data Region {
  label: u32,
  // How many pixels have the label. It's an Int, and not a Size, so that a damaged record is
  // refused: a value from C that doesn't fit its type aborts the process.
  area: Int,
  // Their mean column and row, where the top left pixel is at 0, 0.
  center_x: F64,
  center_y: F64,
}

// A row of the size table.
pub data Oyster { region: Region, grade: Grade }

// Every label is in exactly one of the four lists, and each list is in order of label.
pub data Report {
  // Labels run from 1 to this. It's an Int for the same reason as a region's area.
  label_count: Int = 0,
  // The size table, which has the whole, single oysters.
  graded: List<Oyster> = [],
  // Whatever touches the picture's edge, or a pixel of the rim that isn't bare.
  cut: List<Region> = [],
  // Shells that couldn't be split, and anything else that's too long or misshapen to be one oyster.
  clumps: List<Region> = [],
  // Specks that are too short to be oysters, and the tray's rim.
  debris: List<Region> = [],
}

pub spec fn Report.regions(self) -> [Region] {
  @graded.map(oyster => oyster.region) + @cut + @clumps + @debris
}

pub spec fn Report.total_area(self) -> Int { @regions().sum(region => region.area) }

pub spec fn Report.lists_each_label_once(self) -> Bool {
  every label: Int {
    @regions().count(region => region.label == label) == Int(1 <= label <= @label_count)
  }
}

// Which list a label is in, with any grades that it has.
pub spec fn Report.verdict_on(self, label: Int) -> Verdict? {
  if @graded.first_where(oyster => oyster.region.label == label) is some(oyster) {
    return :graded(oyster.grade)
  }

  if @cut.any(region => region.label == label) { return :cut }
  if @clumps.any(region => region.label == label) { return :clump }
  if @debris.any(region => region.label == label) { return :debris }
  none
}

// `verdicts` has an item for each label, from label 1 on.
pub fn survey(grid: Grid, labels: [u32], verdicts: [Verdict]) -> Report {
  claim result.label_count == verdicts.size and result.lists_each_label_once()
  claim every region in result.regions() { region.area == area_of(region.label, labels) }
  claim result.total_area() == labels.count(label => label != 0)
  claim every region in result.cut { verdicts.get(Int(region.label) - 1) is some(:cut) }
  claim every region in result.clumps { verdicts.get(Int(region.label) - 1) is some(:clump) }
  claim every oyster in result.graded {
    verdicts.get(Int(oyster.region.label) - 1) is some(:graded(grade))
      and identical(grade, oyster.grade)
  }

  claim every i, verdict in verdicts { identical(result.verdict_on(i + 1), verdict) }

  tallies = tally_labels(grid, labels, verdicts.size)
  var report = Report {}
  for done, tally in tallies {
    invariant report.label_count == done and report.lists_each_label_once()
    invariant report.total_area() == tallies[..done].sum(earlier => earlier.area)
    invariant every label: Int { label <= done or report.verdict_on(label) is none }
    invariant every i in 0..done { identical(report.verdict_on(i + 1), verdicts[i]) }

    report.add(tally, verdicts[done])
  }

  report
}

// Lists the next label.
fn Report.add(edit self, tally: Tally, verdict: Verdict) {
  proved require @verdict_on(@label_count + 1) is none
  claim identical(@verdict_on(@label_count), verdict)
  claim every label: Int {
    label == @label_count or identical(@verdict_on(label), (old self).verdict_on(label))
  }

  @label_count += 1
  region = Region {
    label: u32(@label_count),
    area: tally.area,
    center_x: F64(tally.position_sum.x) / F64(tally.area),
    center_y: F64(tally.position_sum.y) / F64(tally.area),
  }

  match verdict {
    :graded(grade) => @graded.push(Oyster { region, grade })
    :cut => @cut.push(region)
    :clump => @clumps.push(region)
    :debris => @debris.push(region)
  }
}
