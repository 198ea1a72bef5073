// Prints a lot's summary.
#ifndef CALLER_SUMMARY_H
#define CALLER_SUMMARY_H

#include "oysters.h"
#include "round_down.h"
#include "tray.h"

#include <inttypes.h>
#include <stdio.h>

// As in the report, lengths are rounded down so that they stay in their size grades.
static double down_to_thousandth(double mm) { return round_down(mm, 1000); }

static void print_sizes(const oysters_Summary *summary) {
  puts("size    round     oval     long");
  for (size_t size = 0; size < summary->sizes.size; size++) {
    oysters_ShapeCounts row = summary->sizes.data[size];
    printf("%4zu %8" PRId64 " %8" PRId64 " %8" PRId64 "\n", size, row.round, row.oval, row.long_);
  }

  if (!summary->lengths.is_some) {
    puts("lengths: none, since no oyster was graded");
    return;
  }

  oysters_Lengths lengths = summary->lengths.value;
  printf("lengths in mm: shortest %.3f, median %.3f, mean %.3f, longest %.3f, deviation %.3f\n",
         down_to_thousandth(lengths.shortest_mm), down_to_thousandth(lengths.median_mm),
         down_to_thousandth(lengths.mean_mm), down_to_thousandth(lengths.longest_mm),
         lengths.deviation_mm);
}

static void print_estimates(const char *kind, oysters_EstimateList estimates) {
  for (size_t i = 0; i < estimates.size; i++) {
    printf("  %s, label %" PRIu32 ": ~%" PRId64 "\n", kind, estimates.data[i].label, estimates.data[i].shells);
  }
}

// A figure is an estimate if any region that it covers is, even one that counts as none.
static void print_shells(oysters_Shells shells, bool has_clumps, bool has_cut) {
  printf("%" PRId64 " graded + %s%" PRId64 " in clumps + %s%" PRId64 " cut = %s%" PRId64 "\n",
         shells.graded, has_clumps ? "~" : "", shells.in_clumps, has_cut ? "~" : "", shells.in_cut,
         has_clumps || has_cut ? "~" : "", shells.total);
}

static void print_summary(const Tray *trays, const oysters_Summary *summary) {
  print_sizes(summary);
  oysters_RegionCounts regions = summary->regions;
  printf("regions: %" PRId64 " graded, %" PRId64 " clumps, %" PRId64 " cut, %" PRId64 " debris\n",
         regions.graded, regions.clumps, regions.cut, regions.debris);
  if (!summary->head_count.is_some) {
    puts("head count: none, since no oyster was graded and no typical area was given");
    return;
  }

  oysters_HeadCount heads = summary->head_count.value;
  printf("typical shell: %g mm2, %s\n", heads.typical_area_mm2,
         heads.area_source == oysters_AreaSource_given ? "as given" : "the mean of the lot's graded oysters");
  puts("head count, with ~ before each estimate:");
  for (size_t at = 0; at < heads.trays.size; at++) {
    oysters_TrayCount tray = heads.trays.data[at];
    printf("tray %zu (%s): ", trays[at].number, trays[at].path);
    print_shells(tray.shells, tray.clumps.size, tray.cut.size);
    print_estimates("clump", tray.clumps);
    print_estimates("cut", tray.cut);
  }

  fputs("lot: ", stdout);
  print_shells(heads.shells, regions.clumps, regions.cut);
}

#endif
