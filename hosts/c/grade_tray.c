// A small caller. It reads a silhouette, prints the report, and can draw what was found.
#include "oysters.h"

#include <ctype.h>
#include <inttypes.h>
#include <math.h>
#include <stdio.h>
#include <stdlib.h>

static _Noreturn void die(const char *message) {
  fprintf(stderr, "grade_tray: %s\n", message);
  exit(1);
}

static void *allocate(size_t count, size_t size) {
  void *block = calloc(count, size);
  if (!block) die("out of memory");
  return block;
}

// Reads a number in a PGM's header, and the one space after it.
static int64_t read_number(FILE *file) {
  int c = getc(file);
  for (bool in_comment = false; c != EOF && (in_comment || c == '#' || isspace(c)); c = getc(file)) {
    in_comment = c == '#' || (in_comment && c != '\n' && c != '\r');
  }

  int64_t number = 0;
  for (; isdigit(c) && number <= INT32_MAX; c = getc(file)) number = number * 10 + (c - '0');
  if (!isspace(c) || number < 1 || number > INT32_MAX) die("the mask has a bad header");
  return number;
}

static oysters_Mask read_mask(const char *path) {
  FILE *file = fopen(path, "rb");
  if (!file) die("can't open the mask");
  if (getc(file) != 'P' || getc(file) != '5') die("the mask isn't a binary PGM");

  int64_t width = read_number(file);
  int64_t height = read_number(file);
  if (read_number(file) > 255) die("the mask has more than 8 bits a pixel");

  size_t size = (size_t)(width * height);
  uint8_t *pixels = allocate(size, 1);
  if (fread(pixels, 1, size, file) != size) die("the mask is cut short");
  fclose(file);
  return (oysters_Mask){.pixels = {pixels, size}, .width = width, .height = height};
}

static void print_region(const char *kind, oysters_Region region) {
  printf("%-6s %6" PRIu32 " %6.0f %6.0f %8" PRId64, kind, region.label, region.center_x,
         region.center_y, region.area);
}

static void print_ungraded(const char *kind, oysters_RegionList regions) {
  for (size_t i = 0; i < regions.size; i++) {
    print_region(kind, regions.data[i]);
    putchar('\n');
  }
}

// Rounding to the nearest tenth could show a length that's in the next size grade.
static double down_to_tenth(double mm) { return floor(mm * 10) / 10; }

static void print_report(const oysters_Report *report) {
  static const char *const shapes[] = {
      [oysters_Shape_round] = "round", [oysters_Shape_oval] = "oval", [oysters_Shape_long] = "long"};

  puts("kind    label      x      y   pixels length_mm width_mm size shape");
  for (size_t i = 0; i < report->graded.size; i++) {
    oysters_Grade grade = report->graded.data[i].grade;
    print_region("oyster", report->graded.data[i].region);
    printf(" %9.1f %8.1f %4" PRId64 " %s\n", down_to_tenth(grade.length_mm),
           down_to_tenth(grade.width_mm), grade.size, shapes[grade.shape]);
  }

  print_ungraded("cut", report->cut);
  print_ungraded("clump", report->clumps);
  print_ungraded("debris", report->debris);
  printf("graded: %zu, cut: %zu, clumps: %zu, debris: %zu\n", report->graded.size, report->cut.size,
         report->clumps.size, report->debris.size);
}

typedef struct { uint8_t red, green, blue; } Color;

static void paint(Color *palette, oysters_RegionList regions, Color color) {
  for (size_t i = 0; i < regions.size; i++) palette[regions.data[i].label] = color;
}

// Oysters are blues and greens, cut shells gray, clumps red and debris black.
static void draw(const char *path, oysters_Mask mask, const uint32_t *labels,
                 const oysters_Report *report) {
  Color *palette = allocate((size_t)report->label_count + 1, sizeof *palette);
  palette[0] = (Color){250, 248, 240};
  for (size_t i = 0; i < report->graded.size; i++) {
    uint32_t label = report->graded.data[i].region.label;
    palette[label] = (Color){label * 29 % 80, 100 + label * 47 % 120, 90 + label * 101 % 160};
  }

  paint(palette, report->cut, (Color){170, 170, 170});
  paint(palette, report->clumps, (Color){220, 70, 50});
  paint(palette, report->debris, (Color){0, 0, 0});

  FILE *file = fopen(path, "wb");
  if (!file) die("can't create the picture");
  fprintf(file, "P6\n%" PRId64 " %" PRId64 "\n255\n", mask.width, mask.height);
  for (size_t i = 0; i < mask.pixels.size; i++) fwrite(&palette[labels[i]], 3, 1, file);
  if (ferror(file) || fclose(file)) die("can't write the picture");
  free(palette);
}

int main(int argc, char **argv) {
  if (argc < 3 || argc > 4) die("usage: grade_tray MASK.pgm MM_PER_PIXEL [PICTURE.ppm]");

  char *rest;
  double mm_per_pixel = strtod(argv[2], &rest);
  if (*rest) die("the scale isn't a number");

  oysters_Mask mask = read_mask(argv[1]);
  oysters_Settings settings = oysters_default_settings();
  size_t size = mask.pixels.size;
  oysters_MutableU32Slice labels = {allocate(size, sizeof(uint32_t)), size};

  oysters_ReportOrProblem result = oysters_grade_tray(&mask, mm_per_pixel, &settings, labels);
  if (result.kind == oysters_ReportOrProblem_failed) {
    bool is_scale = result.failed.kind == oysters_Problem_bad_scale;
    die(is_scale ? "the scale has to be finite and above 0" : "the mask is too large");
  }

  print_report(&result.ok);
  if (fflush(stdout) || ferror(stdout)) die("can't write the report");
  if (argc == 4) draw(argv[3], mask, labels.data, &result.ok);

  oysters_drop_Report(&result.ok);
  free(labels.data);
  free((void *)mask.pixels.data);
}
