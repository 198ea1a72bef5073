// Runs full-size masks that look nothing like a tray, as a failed lamp or threshold might give.
#include "oysters.h"

#include <assert.h>
#include <math.h>
#include <stdio.h>
#include <stdlib.h>
#include <time.h>

static bool all_shell(int x, int y) { return x >= 0 && y >= 0; }
static bool one_disc(int x, int y) { return hypot(x - 2000, y - 1500) < 1490; }
static bool rings(int x, int y) { return (int)hypot(x - 2000, y - 1500) % 6 < 3; }
static bool checkers(int x, int y) { return (x + y) % 2; }
static bool dots(int x, int y) { return x % 2 && y % 2; }

// Two combs whose teeth lie between each other's, and touch them every 6 pixels.
static bool combs(int x, int y) {
  if (x < 20 || x >= 3980) return true;
  if (y / 9 % 2 ? x < 30 : x >= 3970) return false;
  return y % 9 < 7 || (x % 6 == 0 && x > 40 && x < 3960);
}

static uint32_t scramble(int x, int y) {
  uint64_t bits = ((uint64_t)x << 32 | (uint64_t)y) * 0x9e3779b97f4a7c15u;
  return (bits ^ bits >> 32) * 0x9e3779b97f4a7c15u >> 32;
}

static bool even_noise(int x, int y) { return scramble(x, y) % 2; }
static bool dense_noise(int x, int y) { return scramble(x, y) % 10; }

static int64_t total_area(oysters_RegionList regions) {
  int64_t area = 0;
  for (size_t i = 0; i < regions.size; i++) area += regions.data[i].area;
  return area;
}

static void try_mask(const char *name, int width, int height, int rim, bool (*is_shell)(int x, int y)) {
  size_t size = (size_t)width * height;
  uint8_t *pixels = malloc(size);
  oysters_MutableU32Slice labels = {malloc(size * sizeof(uint32_t)), size};
  assert(pixels && labels.data);
  int64_t mask_area = 0;
  for (size_t i = 0; i < size; i++) {
    pixels[i] = is_shell(i % width, i / width);
    mask_area += pixels[i];
  }

  oysters_Mask mask = {.pixels = {pixels, size}, .width = width, .height = height};
  oysters_Settings settings = oysters_default_settings();
  clock_t start = clock();
  oysters_ReportOrProblem result = oysters_grade_tray_with_rim(&mask, rim, 0.2, &settings, labels);
  double seconds = (double)(clock() - start) / CLOCKS_PER_SEC;
  assert(result.kind == oysters_ReportOrProblem_ok);

  oysters_Report *report = &result.ok;
  printf("%s: %zu graded, %.2f s\n", name, report->graded.size, seconds);
  fflush(stdout);
  int64_t area = total_area(report->cut) + total_area(report->clumps) + total_area(report->debris);
  assert(report->graded.size == 0 && area == mask_area);

  oysters_drop_Report(report);
  free(labels.data);
  free(pixels);
}

int main(void) {
  try_mask("all shell", 4000, 3000, 0, all_shell);
  try_mask("one row", 12000000, 1, 0, all_shell);
  try_mask("one column", 1, 12000000, 0, all_shell);
  try_mask("one disc", 4000, 3000, 0, one_disc);
  try_mask("rings", 4000, 3000, 0, rings);
  try_mask("checkers", 4000, 3000, 0, checkers);
  try_mask("dots", 4000, 3000, 0, dots);
  try_mask("combs", 4000, 3000, 0, combs);
  try_mask("even noise", 4000, 3000, 0, even_noise);
  try_mask("dense noise", 4000, 3000, 0, dense_noise);
  try_mask("all shell, with the widest rim", 4000, 3000, 1499, all_shell);
  try_mask("dots, with a rim", 4000, 3000, 20, dots);
  try_mask("even noise, with a rim", 4000, 3000, 20, even_noise);
}
