// Sums up 1,000 trays of 1,000 regions, from records that are built here in the caller's memory.
#include "oysters.h"

#include <assert.h>
#include <math.h>
#include <stdio.h>
#include <stdlib.h>
#include <time.h>

enum { TRAYS = 1000, REGIONS = 1000 };

static oysters_TrayRecord trays[TRAYS];
static oysters_Oyster oysters[TRAYS][REGIONS];
static oysters_Region clumps[TRAYS][REGIONS];

// Each tray has its own scale, with all the digits that a double holds.
static void make_trays(oysters_F64List settings, size_t graded) {
  for (int at = 0; at < TRAYS; at++) {
    for (int i = 0; i < REGIONS; i++) {
      clumps[at][i] = (oysters_Region){.label = i + 1, .area = 1000 + rand() % 5000};
      oysters_Grade grade = {.length_mm = 20 + 9.0 * rand() / RAND_MAX, .width_mm = 15, .size = 3};
      oysters[at][i] = (oysters_Oyster){.region = clumps[at][i], .grade = grade};
    }

    oysters_Report report = {.label_count = REGIONS, .graded = {oysters[at], graded, 0},
                             .clumps = {clumps[at] + graded, REGIONS - graded, 0}};
    trays[at] = (oysters_TrayRecord){report, 0.2 + 0.1 * rand() / RAND_MAX, settings};
  }
}

static oysters_Summary summarize(const char *name) {
  oysters_Settings settings = oysters_default_settings();
  clock_t start = clock();
  oysters_SummaryOrLotProblem result =
      oysters_summarize_lot((oysters_TrayRecordSlice){trays, TRAYS}, &settings, (oysters_F64OrNone){0});
  double seconds = (double)(clock() - start) / CLOCKS_PER_SEC;
  printf("%s: %.2f s\n", name, seconds);
  fflush(stdout);
  assert(result.kind == oysters_SummaryOrLotProblem_ok && seconds < 5);
  return result.ok;
}

static void try_lot(const char *name, oysters_F64List settings, int graded) {
  make_trays(settings, graded);
  oysters_Summary first = summarize(name);
  oysters_HeadCount heads = first.head_count.value;
  assert(first.sizes.data[3].round == TRAYS * graded && heads.shells.graded == TRAYS * graded);
  assert(first.regions.clumps == TRAYS * (REGIONS - graded) && heads.shells.total >= TRAYS * REGIONS);
  assert(fabs(first.lengths.value.mean_mm - 24.5) < 0.3);

  for (int at = 0; at < TRAYS / 2; at++) {
    oysters_TrayRecord tray = trays[at];
    trays[at] = trays[TRAYS - 1 - at];
    trays[TRAYS - 1 - at] = tray;
  }

  oysters_Summary second = summarize("the same, reversed");
  assert(second.lengths.value.mean_mm == first.lengths.value.mean_mm);
  assert(second.lengths.value.deviation_mm == first.lengths.value.deviation_mm);
  assert(second.head_count.value.typical_area_mm2 == heads.typical_area_mm2);
  assert(second.head_count.value.shells.total == heads.shells.total);
  oysters_drop_Summary(&first);
  oysters_drop_Summary(&second);
}

int main(void) {
  // An empty tray's record gives the numbers that stand for the settings.
  uint8_t pixel = 0;
  uint32_t label;
  oysters_Mask mask = {.pixels = {&pixel, 1}, .width = 1, .height = 1};
  oysters_Settings settings = oysters_default_settings();
  oysters_TrayRecordOrProblem empty =
      oysters_record_tray(&mask, 1, &settings, (oysters_MutableU32Slice){&label, 1});
  assert(empty.kind == oysters_TrayRecordOrProblem_ok);

  try_lot("all graded", empty.ok.settings, REGIONS);
  try_lot("nearly all clumps", empty.ok.settings, 1);
  oysters_drop_TrayRecord(&empty.ok);
}
