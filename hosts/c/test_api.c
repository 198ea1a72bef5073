// Tests what a C program sees: the structs, the refusals, memory and threads.
#include "oysters.h"

#include <assert.h>
#include <math.h>
#include <pthread.h>
#include <string.h>

enum { WIDTH = 24, HEIGHT = 11, SIZE = WIDTH * HEIGHT };

// Two oysters that touch at a corner, a clump, a speck and a cut shell, drawn with their labels.
static const char drawing[] = "........................"
                              ".111111.........222....."
                              ".111111.........222....."
                              ".111111.........222....."
                              ".111111......222222222.."
                              ".......3333..222222222.."
                              "...4...3333..222222222.."
                              ".......3333.....222....."
                              ".......3333.....222....."
                              "55..............222....."
                              "555.....................";

static uint8_t pixels[SIZE];
static const oysters_Mask mask = {.pixels = {pixels, SIZE}, .width = WIDTH, .height = HEIGHT};

static oysters_ReportOrProblem grade(double scale, oysters_Settings settings, uint32_t *labels) {
  return oysters_grade_tray(&mask, scale, &settings, (oysters_MutableU32Slice){labels, SIZE});
}

static void test_labels_and_report(void) {
  uint32_t labels[SIZE];
  memset(labels, 0xff, sizeof labels);
  oysters_ReportOrProblem result = grade(2, oysters_default_settings(), labels);
  assert(result.kind == oysters_ReportOrProblem_ok);
  for (int i = 0; i < SIZE; i++) assert((int)labels[i] == (pixels[i] ? drawing[i] - '0' : 0));

  oysters_Report *report = &result.ok;
  assert(report->label_count == 5 && report->graded.size == 2);
  assert(report->clumps.size == 1 && report->clumps.data[0].label == 2);
  assert(report->debris.size == 1 && report->debris.data[0].label == 4);
  assert(report->cut.size == 1 && report->cut.data[0].label == 5);

  oysters_Oyster first = report->graded.data[0];
  assert(first.region.label == 1 && first.region.area == 24);
  assert(first.region.center_x == 3.5 && first.region.center_y == 2.5);
  assert(fabs(first.grade.length_mm - hypot(12, 6)) < 1e-9 && first.grade.width_mm == 8);
  assert(first.grade.size == 1 && first.grade.shape == oysters_Shape_oval);
  oysters_drop_Report(report);
}

static void test_the_farms_own_grades(void) {
  const double starts[] = {6, 8, 12};
  oysters_Settings settings = oysters_default_settings();
  settings.grade_starts_mm = (oysters_F64Slice){starts, 3};

  uint32_t labels[SIZE];
  oysters_ReportOrProblem result = grade(2, settings, labels);
  assert(result.kind == oysters_ReportOrProblem_ok);
  assert(result.ok.graded.data[0].grade.size == 3 && result.ok.graded.data[1].grade.size == 2);
  oysters_drop_Report(&result.ok);
}

static void test_refusals(void) {
  uint32_t labels[SIZE] = {77};
  oysters_ReportOrProblem result = grade(NAN, oysters_default_settings(), labels);
  assert(result.kind == oysters_ReportOrProblem_failed);
  assert(result.failed.kind == oysters_Problem_bad_scale);

  result = grade(2, (oysters_Settings){0}, labels);
  assert(result.kind == oysters_ReportOrProblem_failed);
  assert(result.failed.kind == oysters_Problem_bad_setting);
  assert(result.failed.bad_setting == oysters_BadSetting_neck_ratio);
  assert(labels[0] == 77);
}

static void test_memory(void) {
  uint32_t labels[SIZE];
  oysters_Settings settings = oysters_default_settings();
  static oysters_ReportOrProblem result;

  oysters_Heap tight = {.limit = 100};
  assert(oysters_TRY(&tight, result = grade(2, settings, labels)) == oysters_OUT_OF_MEMORY);

  oysters_Heap roomy = {0};
  assert(oysters_TRY(&roomy, result = grade(2, settings, labels)) == oysters_RETURNED);
  assert(oysters_TRY(&roomy, oysters_drop_Report(&result.ok)) == oysters_RETURNED);
  assert(roomy.size == 0);
}

static oysters_TrayRecord record(double scale, oysters_Settings settings) {
  uint32_t labels[SIZE];
  oysters_TrayRecordOrProblem result =
      oysters_record_tray(&mask, scale, &settings, (oysters_MutableU32Slice){labels, SIZE});
  assert(result.kind == oysters_TrayRecordOrProblem_ok);
  return result.ok;
}

static oysters_SummaryOrLotProblem summarize(const oysters_TrayRecord *trays, size_t count,
                                             oysters_Settings settings) {
  return oysters_summarize_lot((oysters_TrayRecordSlice){trays, count}, &settings, (oysters_F64OrNone){0});
}

// The drawing at 2 mm a pixel, and at 4.
static oysters_TrayRecord lot[2];

static void test_summary(void) {
  oysters_SummaryOrLotProblem result = summarize(lot, 2, oysters_default_settings());
  assert(result.kind == oysters_SummaryOrLotProblem_ok);

  // At the larger scale, the speck is long enough to be an oyster.
  oysters_Summary *summary = &result.ok;
  assert(summary->regions.graded == 5 && summary->regions.debris == 1);
  assert(summary->sizes.size == 6 && summary->sizes.data[1].oval == 1);
  assert(summary->lengths.is_some && summary->lengths.value.shortest_mm == 4);

  oysters_HeadCount heads = summary->head_count.value;
  assert(summary->head_count.is_some && heads.area_source == oysters_AreaSource_lot_mean);
  assert(heads.typical_area_mm2 == (40 * 4 + 41 * 16) / 5.0);
  assert(heads.trays.data[1].clumps.data[0].label == 2 && heads.trays.data[1].clumps.data[0].shells == 4);
  assert(heads.shells.in_clumps == 5 && heads.shells.in_cut == 0 && heads.shells.total == 10);
  oysters_drop_Summary(summary);
}

// A record has its own copy of the settings, so it notices when the caller's array is changed.
static void test_settings_that_change_within_a_lot(void) {
  double starts[] = {6, 8, 12};
  oysters_Settings settings = oysters_default_settings();
  settings.grade_starts_mm = (oysters_F64Slice){starts, 3};

  oysters_TrayRecord trays[2] = {record(2, settings)};
  starts[0] = 7;
  trays[1] = record(2, settings);
  oysters_SummaryOrLotProblem result = summarize(trays, 2, settings);
  assert(result.kind == oysters_SummaryOrLotProblem_failed);
  assert(result.failed.kind == oysters_LotProblem_other_settings && result.failed.other_settings == 0);

  result = summarize(trays + 1, 1, settings);
  assert(result.kind == oysters_SummaryOrLotProblem_ok && result.ok.regions.graded == 2);
  oysters_drop_Summary(&result.ok);
  for (int i = 0; i < 2; i++) oysters_drop_TrayRecord(&trays[i]);
}

// However early a summary runs out of memory, the records can be summed up again.
static void test_memory_of_a_summary(void) {
  static oysters_SummaryOrLotProblem result;
  static oysters_Heap heap;
  static size_t limit;
  for (limit = 100;; limit += 100) {
    heap = (oysters_Heap){.limit = limit};
    int status = oysters_TRY(&heap, result = summarize(lot, 2, oysters_default_settings()));
    if (status == oysters_RETURNED) break;
    assert(status == oysters_OUT_OF_MEMORY);
    test_summary();
  }

  assert(oysters_TRY(&heap, oysters_drop_Summary(&result.ok)) == oysters_RETURNED);
  assert(limit > 100 && heap.size == 0);
}

// The threads all read the same records.
static void *grade_many_times(void *unused) {
  for (int i = 0; i < 500; i++) {
    test_labels_and_report();
    test_summary();
  }

  return unused;
}

static void test_threads(void) {
  pthread_t threads[4];
  for (int i = 0; i < 4; i++) assert(!pthread_create(&threads[i], NULL, grade_many_times, NULL));
  for (int i = 0; i < 4; i++) assert(!pthread_join(threads[i], NULL));
}

int main(void) {
  // The shells' bytes differ, since any but 0 is shell.
  for (int i = 0; i < SIZE; i++) pixels[i] = drawing[i] == '.' ? 0 : 1 + i % 255;

  test_labels_and_report();
  test_the_farms_own_grades();
  test_refusals();
  test_memory();

  for (int i = 0; i < 2; i++) lot[i] = record(2 + 2 * i, oysters_default_settings());
  test_summary();
  test_settings_that_change_within_a_lot();
  test_memory_of_a_summary();
  test_threads();
  for (int i = 0; i < 2; i++) oysters_drop_TrayRecord(&lot[i]);
}
