// A small caller. It reads a silhouette, prints the report, and can draw what was found.
// With --lot, it reads several and prints their summary.
#include "oysters.h"

#include <ctype.h>
#include <inttypes.h>
#include <math.h>
#include <stdio.h>
#include <stdlib.h>
#include <string.h>
#include <sys/stat.h>

static const char usage[] =
    "usage: grade_tray [--rim PIXELS] MASK.pgm MM_PER_PIXEL [PICTURE.ppm]\n"
    "   or: grade_tray --lot [--rim PIXELS] [--typical-area MM2] [MASK.pgm MM_PER_PIXEL]...";

// The tray of a lot that any message is about, which counts from 1, or else 0.
static size_t tray_number;
static const char *tray_path;

static _Noreturn void die(const char *message) {
  fputs("grade_tray: ", stderr);
  if (tray_number) fprintf(stderr, "tray %zu (%s): ", tray_number, tray_path);
  fprintf(stderr, "%s\n", message);
  exit(1);
}

static void *allocate(size_t count, size_t size) {
  void *block = calloc(count, size);
  if (!block) die("out of memory");
  return block;
}

static const char bad_header[] = "the mask has a bad header";

// Reads a number in a PGM's header, which has to have a space after it.
static int64_t read_number(FILE *file) {
  int c = getc(file);
  for (bool in_comment = false; c != EOF && (in_comment || c == '#' || isspace(c)); c = getc(file)) {
    in_comment = c == '#' || (in_comment && c != '\n' && c != '\r');
  }

  int64_t number = 0;
  for (; isdigit(c) && number <= INT32_MAX; c = getc(file)) number = number * 10 + (c - '0');
  if (!isspace(c) || number < 1 || number > INT32_MAX) die(bad_header);
  ungetc(c, file);
  return number;
}

static oysters_Mask read_mask(const char *path) {
  FILE *file = fopen(path, "rb");
  if (!file) die("can't open the mask");
  if (getc(file) != 'P' || getc(file) != '5') die("the mask isn't a binary PGM");

  int64_t width = read_number(file);
  int64_t height = read_number(file);
  if (read_number(file) > 255) die("the mask has more than 8 bits a pixel");

  // One byte ends the header. After a CR, an LF could be the first pixel or the rest of the line's end.
  int last = getc(file), next = getc(file);
  if (last == '\r' && next == '\n') die(bad_header);
  ungetc(next, file);

  size_t size = (size_t)(width * height);
  uint8_t *pixels = allocate(size, 1);
  if (fread(pixels, 1, size, file) != size) die("the mask is cut short");
  fclose(file);
  return (oysters_Mask){.pixels = {pixels, size}, .width = width, .height = height};
}

static void print_region(const char *kind, oysters_Region region) {
  printf("%-6s %6" PRIu32 " %6.0f %6.0f %8" PRId64, kind, region.label, region.center_x,
         region.center_y, region.area);
}

static void print_ungraded(const char *kind, oysters_RegionList regions) {
  for (size_t i = 0; i < regions.size; i++) {
    print_region(kind, regions.data[i]);
    putchar('\n');
  }
}

// Rounding up could show a length that's in the next size grade. The product can land on either side of
// a whole number, so this takes the nearest step and then compares that with the figure itself.
static double round_down(double mm, double steps_per_mm) {
  double steps = round(mm * steps_per_mm);
  if (steps / steps_per_mm > mm) steps--;
  return steps / steps_per_mm;
}

static double down_to_tenth(double mm) { return round_down(mm, 10); }

static void print_report(const oysters_Report *report) {
  static const char *const shapes[] = {
      [oysters_Shape_round] = "round", [oysters_Shape_oval] = "oval", [oysters_Shape_long] = "long"};

  puts("kind    label      x      y   pixels length_mm width_mm size shape");
  for (size_t i = 0; i < report->graded.size; i++) {
    oysters_Grade grade = report->graded.data[i].grade;
    print_region("oyster", report->graded.data[i].region);
    printf(" %9.1f %8.1f %4" PRId64 " %s\n", down_to_tenth(grade.length_mm),
           down_to_tenth(grade.width_mm), grade.size, shapes[grade.shape]);
  }

  print_ungraded("cut", report->cut);
  print_ungraded("clump", report->clumps);
  print_ungraded("debris", report->debris);
  printf("graded: %zu, cut: %zu, clumps: %zu, debris: %zu\n", report->graded.size, report->cut.size,
         report->clumps.size, report->debris.size);
}

typedef struct { uint8_t red, green, blue; } Color;

static void paint(Color *palette, oysters_RegionList regions, Color color) {
  for (size_t i = 0; i < regions.size; i++) palette[regions.data[i].label] = color;
}

// A mask or an option can end up in the picture's place by a slip.
static void check_picture_path(const char *path) {
  if (!strncmp(path, "--", 2)) die("the picture's name can't begin with --");

  // Only an ordinary file is read, since a pipe or a terminal would keep us waiting.
  struct stat status;
  if (stat(path, &status) || !S_ISREG(status.st_mode)) return;

  FILE *file = fopen(path, "rb");
  if (file && getc(file) == 'P' && getc(file) == '5') die("the picture would overwrite a mask");
  if (!file || ferror(file)) die("can't tell whether the picture would overwrite a mask");
  fclose(file);
}

// Oysters are blues and greens, cut shells gray, clumps red and debris black.
static void draw(const char *path, oysters_Mask mask, const uint32_t *labels,
                 const oysters_Report *report) {
  Color *palette = allocate((size_t)report->label_count + 1, sizeof *palette);
  palette[0] = (Color){250, 248, 240};
  for (size_t i = 0; i < report->graded.size; i++) {
    uint32_t label = report->graded.data[i].region.label;
    palette[label] = (Color){label * 29 % 80, 100 + label * 47 % 120, 90 + label * 101 % 160};
  }

  paint(palette, report->cut, (Color){170, 170, 170});
  paint(palette, report->clumps, (Color){220, 70, 50});
  paint(palette, report->debris, (Color){0, 0, 0});

  FILE *file = fopen(path, "wb");
  if (!file) die("can't create the picture");
  fprintf(file, "P6\n%" PRId64 " %" PRId64 "\n255\n", mask.width, mask.height);
  for (size_t i = 0; i < mask.pixels.size; i++) fwrite(&palette[labels[i]], 3, 1, file);
  if (ferror(file) || fclose(file)) die("can't write the picture");
  free(palette);
}

static double parse_number(const char *text, const char *complaint) {
  char *rest;
  double number = strtod(text, &rest);
  if (*rest) die(complaint);
  return number;
}

static const char bad_rim[] = "the rim has to be 0 or more, and leave a pixel inside it";

// A number that's too large becomes the largest, which the library refuses.
static int64_t parse_rim(const char *text) {
  char *rest;
  int64_t rim = strtoll(text, &rest, 10);
  if (*rest || rest == text) die("the rim isn't a whole number");
  if (rim < 0) die(bad_rim);
  return rim;
}

static _Noreturn void refuse_tray(oysters_Problem problem) {
  if (problem.kind == oysters_Problem_bad_rim) die(bad_rim);
  bool is_scale = problem.kind == oysters_Problem_bad_scale;
  die(is_scale ? "the scale has to be finite and above 0" : "the mask is too large");
}

// `trays` has each tray's path, and then its scale.
static void name_tray(char **trays, size_t at) {
  tray_number = at + 1;
  tray_path = trays[2 * at];
}

// Only the record outlives this call.
static oysters_TrayRecord record_tray(char **trays, size_t at, int64_t rim,
                                      const oysters_Settings *settings) {
  name_tray(trays, at);
  double mm_per_pixel = parse_number(trays[2 * at + 1], "the scale isn't a number");
  oysters_Mask mask = read_mask(trays[2 * at]);
  oysters_MutableU32Slice labels = {allocate(mask.pixels.size, sizeof(uint32_t)), mask.pixels.size};

  oysters_TrayRecordOrProblem result = oysters_record_tray_with_rim(&mask, rim, mm_per_pixel, settings, labels);
  if (result.kind == oysters_TrayRecordOrProblem_failed) refuse_tray(result.failed);

  free(labels.data);
  free((void *)mask.pixels.data);
  tray_number = 0;
  return result.ok;
}

static oysters_Summary summarize(char **trays, oysters_TrayRecordSlice records,
                                 const oysters_Settings *settings, oysters_F64OrNone typical_area) {
  oysters_SummaryOrLotProblem result = oysters_summarize_lot(records, settings, typical_area);
  if (result.kind == oysters_SummaryOrLotProblem_ok) return result.ok;

  switch (result.failed.kind) {
  case oysters_LotProblem_bad_typical_area:
    die("the typical area has to be finite and above 0");
  case oysters_LotProblem_too_many_in_tray:
    name_tray(trays, result.failed.too_many_in_tray);
    die("the head count is too large to give, so check the scale and the typical area");
  case oysters_LotProblem_too_many_in_lot:
    die("the lot's head count is too large to give");
  default:  // The other refusals can't come of fresh records and the default settings.
    die("the library refused the lot");
  }
}

// As in the report, lengths are rounded down so that they stay in their size grades.
static double down_to_thousandth(double mm) { return round_down(mm, 1000); }

static void print_sizes(const oysters_Summary *summary) {
  puts("size    round     oval     long");
  for (size_t size = 0; size < summary->sizes.size; size++) {
    oysters_ShapeCounts row = summary->sizes.data[size];
    printf("%4zu %8" PRId64 " %8" PRId64 " %8" PRId64 "\n", size, row.round, row.oval, row.long_);
  }

  if (!summary->lengths.is_some) {
    puts("lengths: none, since no oyster was graded");
    return;
  }

  oysters_Lengths lengths = summary->lengths.value;
  printf("lengths in mm: shortest %.3f, median %.3f, mean %.3f, longest %.3f, deviation %.3f\n",
         down_to_thousandth(lengths.shortest_mm), down_to_thousandth(lengths.median_mm),
         down_to_thousandth(lengths.mean_mm), down_to_thousandth(lengths.longest_mm),
         lengths.deviation_mm);
}

static void print_estimates(const char *kind, oysters_EstimateList estimates) {
  for (size_t i = 0; i < estimates.size; i++) {
    printf("  %s, label %" PRIu32 ": ~%" PRId64 "\n", kind, estimates.data[i].label, estimates.data[i].shells);
  }
}

// A figure is an estimate if any region that it covers is, even one that counts as none.
static void print_shells(oysters_Shells shells, bool has_clumps, bool has_cut) {
  printf("%" PRId64 " graded + %s%" PRId64 " in clumps + %s%" PRId64 " cut = %s%" PRId64 "\n",
         shells.graded, has_clumps ? "~" : "", shells.in_clumps, has_cut ? "~" : "", shells.in_cut,
         has_clumps || has_cut ? "~" : "", shells.total);
}

static void print_summary(char **trays, const oysters_Summary *summary) {
  print_sizes(summary);
  oysters_RegionCounts regions = summary->regions;
  printf("regions: %" PRId64 " graded, %" PRId64 " clumps, %" PRId64 " cut, %" PRId64 " debris\n",
         regions.graded, regions.clumps, regions.cut, regions.debris);
  if (!summary->head_count.is_some) {
    puts("head count: none, since no oyster was graded and no typical area was given");
    return;
  }

  oysters_HeadCount heads = summary->head_count.value;
  printf("typical shell: %g mm2, %s\n", heads.typical_area_mm2,
         heads.area_source == oysters_AreaSource_given ? "as given" : "the mean of the lot's graded oysters");
  puts("head count, with ~ before each estimate:");
  for (size_t at = 0; at < heads.trays.size; at++) {
    oysters_TrayCount tray = heads.trays.data[at];
    printf("tray %zu (%s): ", at + 1, trays[2 * at]);
    print_shells(tray.shells, tray.clumps.size, tray.cut.size);
    print_estimates("clump", tray.clumps);
    print_estimates("cut", tray.cut);
  }

  fputs("lot: ", stdout);
  print_shells(heads.shells, regions.clumps, regions.cut);
}

static void count_lot(int arg_count, char **args) {
  oysters_F64OrNone typical_area = {0};
  int64_t rim = 0;
  if (arg_count % 2) die(usage);
  for (; arg_count; arg_count -= 2, args += 2) {
    if (!strcmp(args[0], "--typical-area")) {
      typical_area = (oysters_F64OrNone){true, parse_number(args[1], "the typical area isn't a number")};
    } else if (!strcmp(args[0], "--rim")) {
      rim = parse_rim(args[1]);
    } else {
      break;
    }
  }

  // Summing up no trays refuses a bad area before any time is spent on grading.
  oysters_Settings settings = oysters_default_settings();
  size_t count = arg_count / 2;
  oysters_TrayRecord *records = allocate(count + 1, sizeof *records);
  oysters_Summary summary = summarize(args, (oysters_TrayRecordSlice){records, 0}, &settings, typical_area);
  oysters_drop_Summary(&summary);

  for (size_t at = 0; at < count; at++) records[at] = record_tray(args, at, rim, &settings);
  summary = summarize(args, (oysters_TrayRecordSlice){records, count}, &settings, typical_area);
  print_summary(args, &summary);
  if (fflush(stdout) || ferror(stdout)) die("can't write the summary");

  oysters_drop_Summary(&summary);
  for (size_t at = 0; at < count; at++) oysters_drop_TrayRecord(&records[at]);
  free(records);
}

int main(int argc, char **argv) {
  if (argc > 1 && !strcmp(argv[1], "--lot")) {
    count_lot(argc - 2, argv + 2);
    return 0;
  }

  int64_t rim = 0;
  if (argc > 2 && !strcmp(argv[1], "--rim")) {
    rim = parse_rim(argv[2]);
    argc -= 2;
    argv += 2;
  }

  if (argc < 3 || argc > 4) die(usage);
  if (argc == 4) check_picture_path(argv[3]);

  double mm_per_pixel = parse_number(argv[2], "the scale isn't a number");
  oysters_Mask mask = read_mask(argv[1]);
  oysters_Settings settings = oysters_default_settings();
  size_t size = mask.pixels.size;
  oysters_MutableU32Slice labels = {allocate(size, sizeof(uint32_t)), size};

  oysters_ReportOrProblem result = oysters_grade_tray_with_rim(&mask, rim, mm_per_pixel, &settings, labels);
  if (result.kind == oysters_ReportOrProblem_failed) refuse_tray(result.failed);

  print_report(&result.ok);
  if (fflush(stdout) || ferror(stdout)) die("can't write the report");
  if (argc == 4) draw(argv[3], mask, labels.data, &result.ok);

  oysters_drop_Report(&result.ok);
  free(labels.data);
  free((void *)mask.pixels.data);
}
