// Damages a record as a bad file might. Only C can do that, since a value in Stet always fits its type.
#include "oysters.h"

#include <assert.h>
#include <math.h>

enum { WIDTH = 320, HEIGHT = 120, SIZE = WIDTH * HEIGHT, DAMAGED = -1 };

static bool is_in_oval(int at, double x, double y, double across, double down) {
  return pow((at % WIDTH - x) / across, 2) + pow((at / WIDTH - y) / down, 2) <= 1;
}

// An oyster, a clump, a cut shell and a speck.
static oysters_TrayRecord record(void) {
  static uint8_t pixels[SIZE];
  static uint32_t labels[SIZE];
  for (int at = 0; at < SIZE; at++) {
    pixels[at] = is_in_oval(at, 60, 60, 36, 20) || is_in_oval(at, 200, 60, 40, 15) ||
                 is_in_oval(at, 200, 60, 15, 40) || is_in_oval(at, 300, 60, 36, 20) ||
                 is_in_oval(at, 130, 60, 3, 3);
  }

  oysters_Mask mask = {.pixels = {pixels, SIZE}, .width = WIDTH, .height = HEIGHT};
  oysters_Settings settings = oysters_default_settings();
  oysters_TrayRecordOrProblem result =
      oysters_record_tray(&mask, 0.25, &settings, (oysters_MutableU32Slice){labels, SIZE});
  assert(result.kind == oysters_TrayRecordOrProblem_ok);
  return result.ok;
}

// The tests damage the second record.
static oysters_TrayRecord lot[2];
static oysters_Report *const report = &lot[1].report;

// Returns the lot's head count, or DAMAGED if the second record is refused as that.
static int64_t count(void) {
  oysters_Settings settings = oysters_default_settings();
  oysters_SummaryOrLotProblem result =
      oysters_summarize_lot((oysters_TrayRecordSlice){lot, 2}, &settings, (oysters_F64OrNone){0});
  if (result.kind == oysters_SummaryOrLotProblem_failed) {
    assert(result.failed.kind == oysters_LotProblem_damaged_record && result.failed.damaged_record == 1);
    return DAMAGED;
  }

  int64_t total = result.ok.head_count.value.shells.total;
  oysters_drop_Summary(&result.ok);
  return total;
}

// Counts the lot with one field changed, and then puts that back.
static int64_t count_with(int64_t *field, int64_t value) {
  int64_t original = *field;
  *field = value;
  int64_t total = count();
  assert(*field == value);
  *field = original;
  assert(count() == 6);
  return total;
}

static int64_t count_with_shape(oysters_Shape value) {
  oysters_Shape *shape = &report->graded.data[0].grade.shape;
  *shape = value;
  int64_t total = count();
  assert(*shape == value);
  *shape = oysters_Shape_oval;
  assert(count() == 6);
  return total;
}

static void test_reported_damage(void) {
  assert(count_with(&report->clumps.data[0].area, 0) == DAMAGED);
  assert(count_with(&report->debris.data[0].area, 0) == DAMAGED);
  assert(count_with(&report->clumps.data[0].area, 1000000000000) == DAMAGED);
  assert(count_with(&report->cut.data[0].area, 1LL << 32) == DAMAGED);

  assert(count_with(&report->graded.data[0].region.area, -1) == DAMAGED);
  assert(count_with(&report->cut.data[0].area, -1) == DAMAGED);
  assert(count_with(&report->clumps.data[0].area, -1) == DAMAGED);
  assert(count_with(&report->debris.data[0].area, -1) == DAMAGED);
  assert(count_with(&report->graded.data[0].grade.size, -1) == DAMAGED);
  assert(count_with(&report->label_count, -1) == DAMAGED);
  assert(count_with_shape(7) == DAMAGED);
}

static void try_integer(int64_t value) {
  oysters_Oyster *oyster = report->graded.data;
  oysters_Region *regions[] = {&oyster->region, report->cut.data, report->clumps.data, report->debris.data};
  for (int i = 0; i < 4; i++) {
    assert((count_with(&regions[i]->area, value) == DAMAGED) == (value < 1 || value > UINT32_MAX));
  }

  assert(count_with(&oyster->grade.size, value) == (value == 2 ? 6 : DAMAGED));
  assert(count_with(&report->label_count, value) == (value >= 0 ? 6 : DAMAGED));
}

static void test_just_what_is_impossible_is_refused(void) {
  for (int bit = 0; bit < 64; bit++) {
    for (int step = -1; step <= 1; step++) {
      try_integer((1ULL << bit) + step);
      try_integer(-(1ULL << bit) + step);
    }
  }

  for (int shape = 0; shape < 256; shape++) assert(count_with_shape(shape) == (shape < 3 ? 6 : DAMAGED));
}

static void try_every_byte(void *start, size_t size) {
  for (uint8_t *byte = start; size--; byte++) {
    // The last step brings the byte back to what it was.
    for (int step = 0; step < 256; step++) {
      ++*byte;
      int64_t total = count();
      assert(total == DAMAGED || total >= 4);  // Each tray has an oyster and a clump.
    }

    assert(count() == 6);
  }
}

// This goes by bytes so that it covers fields that are added later.
static void test_no_value_aborts(void) {
  try_every_byte(&report->label_count, sizeof report->label_count);
  try_every_byte(report->graded.data, sizeof(oysters_Oyster));
  try_every_byte(report->cut.data, sizeof(oysters_Region));
  try_every_byte(report->clumps.data, sizeof(oysters_Region));
  try_every_byte(report->debris.data, sizeof(oysters_Region));
}

int main(void) {
  for (int i = 0; i < 2; i++) lot[i] = record();
  assert(count() == 6);
  test_reported_damage();
  test_just_what_is_impossible_is_refused();
  test_no_value_aborts();
  for (int i = 0; i < 2; i++) oysters_drop_TrayRecord(&lot[i]);
}
