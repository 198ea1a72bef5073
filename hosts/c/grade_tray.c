// A small caller. It reads a silhouette, prints the report, and can draw what was found.
// With --lot, it reads several and prints their summary.
//
// This file has the calls of the library. The rest is in headers, so that there's one file to compile.
#include "oysters.h"

#include "caller/arguments.h"
#include "caller/drawing.h"
#include "caller/pgm.h"
#include "caller/report.h"
#include "caller/summary.h"
#include "caller/tray.h"

#include <stdio.h>
#include <stdlib.h>

// What the library needs of one tray.
typedef struct {
  oysters_Mask mask;
  double mm_per_pixel;
  oysters_MutableU32Slice labels;
} LoadedTray;

static LoadedTray load(const Tray *tray) {
  LoadedTray loaded;
  if (!parse_number(tray->scale, &loaded.mm_per_pixel)) die_over(tray, "the scale isn't a number");
  loaded.mask = read_mask(tray);
  size_t size = loaded.mask.pixels.size;
  loaded.labels = (oysters_MutableU32Slice){calloc(size, sizeof(uint32_t)), size};
  if (!loaded.labels.data) die_over(tray, out_of_memory);
  return loaded;
}

static void unload(LoadedTray loaded) {
  free(loaded.labels.data);
  free((void *)loaded.mask.pixels.data);
}

static _Noreturn void refuse_tray(const Tray *tray, oysters_Problem problem) {
  if (problem.kind == oysters_Problem_bad_rim) die_over(tray, bad_rim);
  bool is_scale = problem.kind == oysters_Problem_bad_scale;
  die_over(tray, is_scale ? "the scale has to be finite and above 0" : "the mask is too large");
}

static void grade_one_tray(const Arguments *arguments, const oysters_Settings *settings) {
  const Tray *tray = &arguments->trays[0];
  if (arguments->picture_path) check_picture_path(arguments->picture_path);

  LoadedTray loaded = load(tray);
  oysters_ReportOrProblem result =
      oysters_grade_tray_with_rim(&loaded.mask, arguments->rim, loaded.mm_per_pixel, settings, loaded.labels);
  if (result.kind == oysters_ReportOrProblem_failed) refuse_tray(tray, result.failed);

  print_report(&result.ok);
  if (fflush(stdout) || ferror(stdout)) die("can't write the report");
  if (arguments->picture_path) draw(arguments->picture_path, loaded.mask, loaded.labels.data, &result.ok);

  oysters_drop_Report(&result.ok);
  unload(loaded);
}

// Only the record outlives this call.
static oysters_TrayRecord record_tray(const Tray *tray, int64_t rim, const oysters_Settings *settings) {
  LoadedTray loaded = load(tray);
  oysters_TrayRecordOrProblem result =
      oysters_record_tray_with_rim(&loaded.mask, rim, loaded.mm_per_pixel, settings, loaded.labels);
  if (result.kind == oysters_TrayRecordOrProblem_failed) refuse_tray(tray, result.failed);

  unload(loaded);
  return result.ok;
}

static oysters_Summary summarize(const Arguments *arguments, oysters_TrayRecordSlice records,
                                 const oysters_Settings *settings) {
  oysters_SummaryOrLotProblem result = oysters_summarize_lot(records, settings, arguments->typical_area);
  if (result.kind == oysters_SummaryOrLotProblem_ok) return result.ok;

  switch (result.failed.kind) {
  case oysters_LotProblem_bad_typical_area:
    die("the typical area has to be finite and above 0");
  case oysters_LotProblem_too_many_in_tray:
    die_over(&arguments->trays[result.failed.too_many_in_tray],
             "the head count is too large to give, so check the scale and the typical area");
  case oysters_LotProblem_too_many_in_lot:
    die("the lot's head count is too large to give");
  default:  // The other refusals can't come of fresh records and the default settings.
    die("the library refused the lot");
  }
}

static void count_lot(const Arguments *arguments, const oysters_Settings *settings) {
  size_t count = arguments->tray_count;
  oysters_TrayRecord *records = calloc(count + 1, sizeof *records);  // A lot may have no trays.
  if (!records) die(out_of_memory);

  // Summing up no trays refuses a bad area before any time is spent on grading.
  oysters_Summary summary = summarize(arguments, (oysters_TrayRecordSlice){records, 0}, settings);
  oysters_drop_Summary(&summary);

  for (size_t at = 0; at < count; at++) records[at] = record_tray(&arguments->trays[at], arguments->rim, settings);
  summary = summarize(arguments, (oysters_TrayRecordSlice){records, count}, settings);
  print_summary(arguments->trays, &summary);
  if (fflush(stdout) || ferror(stdout)) die("can't write the summary");

  oysters_drop_Summary(&summary);
  for (size_t at = 0; at < count; at++) oysters_drop_TrayRecord(&records[at]);
  free(records);
}

int main(int argc, char **argv) {
  Arguments arguments = read_arguments(argc, argv);
  oysters_Settings settings = oysters_default_settings();
  if (arguments.is_lot) {
    count_lot(&arguments, &settings);
  } else {
    grade_one_tray(&arguments, &settings);
  }

  free(arguments.trays);
}
