// Grades made-up trays, and compares the reports with the shells that were really there.
#include "fake_tray.h"
#include "oysters.h"

#include <assert.h>
#include <math.h>
#include <stdio.h>
#include <stdlib.h>
#include <time.h>

typedef struct {
  int inside;       // Shells that really don't reach the picture's edge.
  int alone;        // Shells that were graded by themselves.
  int mismeasured;  // Those of them whose length is off by over a pixel and a twentieth.
  int clumps;       // Rows of the size table that hold most of several shells.
  int fragments;    // Rows that hold most of no shell.
  int cut;          // Shells that really reach the picture's edge, and were graded.
  int most_joined;  // The most shells that one region holds.
  // The head count, as a part of the tray's shells, by its graded oysters' mean area and by the true mean.
  double heads, heads_by_true_area;
} Score;

// Finds the label that has most of each shell's pixels, by Boyer and Moore's majority vote.
static uint32_t *main_labels(const FakeTray *tray, const uint32_t *labels, size_t size) {
  uint32_t *leaders = calloc(tray->shell_count + 1, sizeof *leaders);
  int *leads = calloc(tray->shell_count + 1, sizeof *leads);
  assert(leaders && leads);
  for (size_t i = 0; i < size; i++) {
    int shell = tray->owners[i];
    if (leads[shell] == 0) leaders[shell] = labels[i];
    leads[shell] += leaders[shell] == labels[i] ? 1 : -1;
  }

  free(leads);
  return leaders;
}

static bool reaches_edge(const FakeTray *tray, TrayRecipe recipe, int shell) {
  const int *top = tray->owners, *bottom = top + (size_t)(recipe.height - 1) * recipe.width;
  for (int x = 0; x < recipe.width; x++) {
    if (top[x] == shell || bottom[x] == shell) return true;
  }

  for (const int *row = top; row <= bottom; row += recipe.width) {
    if (row[0] == shell || row[recipe.width - 1] == shell) return true;
  }

  return false;
}

static Score compare(const FakeTray *tray, TrayRecipe recipe, const uint32_t *label_of,
                     const oysters_Report *report, double scale) {
  Score score = {0};
  for (int shell = 1; shell <= tray->shell_count; shell++) {
    score.inside += !reaches_edge(tray, recipe, shell);
    int joined = 0;
    for (int other = 1; other <= tray->shell_count; other++) joined += label_of[other] == label_of[shell];
    if (joined > score.most_joined) score.most_joined = joined;
  }

  for (size_t i = 0; i < report->graded.size; i++) {
    oysters_Oyster oyster = report->graded.data[i];
    int shells = 0;
    double length = 0;
    for (int shell = 1; shell <= tray->shell_count; shell++) {
      if (label_of[shell] != oyster.region.label) continue;
      shells++;
      length = tray->lengths[shell];
      score.cut += reaches_edge(tray, recipe, shell);
    }

    score.fragments += shells == 0;
    score.alone += shells == 1;
    score.clumps += shells > 1;
    score.mismeasured += shells == 1 && fabs(oyster.grade.length_mm / scale - length) > 1 + length / 20;
  }

  return score;
}

// The mean area in pixels of the shells that are wholly in the picture, with what's hidden of them.
static double true_mean_area(const FakeTray *tray, TrayRecipe recipe) {
  double total = 0, count = 0;
  for (int shell = 1; shell <= tray->shell_count; shell++) {
    assert(tray->areas[shell] > 0);
    if (reaches_edge(tray, recipe, shell)) continue;
    total += tray->areas[shell];
    count++;
  }

  return total / count;
}

// Counts the tray as a lot of its own.
static double count_heads(const oysters_TrayRecord *record, int true_count, oysters_F64OrNone typical_area) {
  oysters_Settings settings = oysters_default_settings();
  oysters_SummaryOrLotProblem result =
      oysters_summarize_lot((oysters_TrayRecordSlice){record, 1}, &settings, typical_area);
  assert(result.kind == oysters_SummaryOrLotProblem_ok && result.ok.head_count.is_some);

  oysters_HeadCount heads = result.ok.head_count.value;
  double share = (double)heads.shells.total / true_count;
  printf("  by a shell of %.1f mm2: %d graded, %d in clumps and %d cut make %d of %d, %+.1f%%\n",
         heads.typical_area_mm2, (int)heads.shells.graded, (int)heads.shells.in_clumps,
         (int)heads.shells.in_cut, (int)heads.shells.total, true_count, 100 * (share - 1));
  oysters_drop_Summary(&result.ok);
  return share;
}

static bool counts_within(Score score, double error, double error_by_true_area) {
  return fabs(score.heads - 1) <= error && fabs(score.heads_by_true_area - 1) <= error_by_true_area;
}

static bool is_in_rim(size_t at, TrayRecipe recipe, int rim) {
  int x = at % recipe.width, y = at / recipe.width;
  return x < rim || y < rim || x >= recipe.width - rim || y >= recipe.height - rim;
}

// A made-up tray, and what the library made of it.
typedef struct {
  FakeTray tray;
  oysters_MutableU32Slice labels;
  oysters_TrayRecord record;
  double seconds;
} Trial;

// Makes up a tray and records it, at a scale that makes its shells 22 mm long on average. A rim may be
// drawn over the shells as a band. With none, this makes the call that doesn't take one.
static Trial run_trial(TrayRecipe recipe, int rim, bool has_band) {
  FakeTray tray = make_fake_tray(recipe);
  size_t size = (size_t)recipe.width * recipe.height;
  for (size_t i = 0; i < size; i++) tray.pixels[i] |= has_band && is_in_rim(i, recipe, rim);
  oysters_Mask mask = {.pixels = {tray.pixels, size}, .width = recipe.width, .height = recipe.height};
  oysters_Settings settings = oysters_default_settings();
  oysters_MutableU32Slice labels = {malloc(size * sizeof(uint32_t)), size};
  assert(labels.data);
  double scale = 22 / recipe.mean_length;

  clock_t start = clock();
  oysters_TrayRecordOrProblem result = rim ? oysters_record_tray_with_rim(&mask, rim, scale, &settings, labels)
                                           : oysters_record_tray(&mask, scale, &settings, labels);
  double seconds = (double)(clock() - start) / CLOCKS_PER_SEC;
  assert(result.kind == oysters_TrayRecordOrProblem_ok && result.ok.mm_per_pixel == scale);
  return (Trial){tray, labels, result.ok, seconds};
}

static void free_trial(Trial trial) {
  oysters_drop_TrayRecord(&trial.record);
  free(trial.labels.data);
  free_fake_tray(trial.tray);
}

static Score try_tray(const char *name, TrayRecipe recipe) {
  Trial trial = run_trial(recipe, 0, false);
  const FakeTray *tray = &trial.tray;
  double scale = trial.record.mm_per_pixel;

  uint32_t *label_of = main_labels(tray, trial.labels.data, trial.labels.size);
  Score score = compare(tray, recipe, label_of, &trial.record.report, scale);
  printf("%s: %d of %d graded alone, %d mismeasured, %d clumps and %d fragments graded, "
         "at most %d in a region, %.2f s\n", name, score.alone, score.inside, score.mismeasured,
         score.clumps, score.fragments, score.most_joined, trial.seconds);

  oysters_F64OrNone true_area = {true, true_mean_area(tray, recipe) * scale * scale};
  score.heads = count_heads(&trial.record, tray->shell_count, (oysters_F64OrNone){0});
  score.heads_by_true_area = count_heads(&trial.record, tray->shell_count, true_area);
  fflush(stdout);

  free(label_of);
  free_trial(trial);
  return score;
}

// A tray that's nearly half covered, and whose shells are this many pixels long on average.
static TrayRecipe busy_tray(int mean_length, double max_overlap) {
  return (TrayRecipe){.width = 32 * mean_length, .height = 24 * mean_length, .shell_count = 800,
                      .mean_length = mean_length, .max_overlap = max_overlap, .seed = 7};
}

// The same shells, slid together so that each rests on its neighbors.
static TrayRecipe jammed_tray(int mean_length, double max_overlap) {
  TrayRecipe recipe = busy_tray(mean_length, max_overlap);
  recipe.is_jammed = true;
  return recipe;
}

// No shell that really reaches the picture's edge may have most of what the rim leaves of it graded.
// Returns the head count, as a part of the shells that are left.
static double try_rim(TrayRecipe recipe, int rim, bool has_band) {
  Trial trial = run_trial(recipe, rim, has_band);
  const FakeTray *tray = &trial.tray;
  const oysters_Report *report = &trial.record.report;
  bool *is_graded = calloc(report->label_count + 1, sizeof *is_graded);
  int *left = calloc(tray->shell_count + 1, sizeof *left);
  int *graded = calloc(tray->shell_count + 1, sizeof *graded);
  assert(is_graded && left && graded);
  for (size_t i = 0; i < report->graded.size; i++) is_graded[report->graded.data[i].region.label] = true;
  for (size_t i = 0; i < trial.labels.size; i++) {
    left[tray->owners[i]] += !is_in_rim(i, recipe, rim);
    graded[tray->owners[i]] += is_graded[trial.labels.data[i]];
  }

  int shells_left = 0;
  for (int shell = 1; shell <= tray->shell_count; shell++) {
    assert(!reaches_edge(tray, recipe, shell) || 2 * graded[shell] <= left[shell]);
    shells_left += left[shell] > 0;
  }

  printf("%s rim of %d:\n", has_band ? "solid" : "bare", rim);
  double share = count_heads(&trial.record, shells_left, (oysters_F64OrNone){0});
  free(graded);
  free(left);
  free(is_graded);
  free_trial(trial);
  return share;
}

int main(void) {
  Score touching = try_tray("touching", busy_tray(125, 0.02));
  assert(touching.clumps == 0 && touching.fragments == 0 && touching.cut == 0);
  assert(touching.inside >= 700 && touching.alone >= 0.98 * touching.inside);
  assert(touching.mismeasured <= 0.01 * touching.alone);
  assert(counts_within(touching, 0.01, 0.01));

  // On harder trays, more shells are left in clumps, and a hidden tip makes a shell look short.
  Score overlapping = try_tray("overlapping", busy_tray(90, 0.1));
  assert(overlapping.clumps == 0 && overlapping.fragments == 0 && overlapping.cut == 0);
  assert(overlapping.inside >= 700 && overlapping.alone >= 0.75 * overlapping.inside);
  assert(overlapping.mismeasured <= 0.15 * overlapping.alone);
  assert(counts_within(overlapping, 0.01, 0.015));

  Score coarse = try_tray("coarse", busy_tray(25, 0.02));
  assert(coarse.clumps == 0 && coarse.fragments == 0 && coarse.cut == 0);
  assert(coarse.inside >= 700 && coarse.alone >= 0.8 * coarse.inside);
  assert(coarse.mismeasured <= 0.03 * coarse.alone);
  assert(counts_within(coarse, 0.025, 0.025));

  // On a jammed tray each clump has shells leaning on it, and it mustn't spread through them.
  Score jammed = try_tray("jammed", jammed_tray(50, 0.02));
  assert(jammed.clumps == 0 && jammed.fragments == 0 && jammed.cut == 0);
  assert(jammed.inside >= 700 && jammed.alone >= 0.8 * jammed.inside);
  assert(jammed.mismeasured <= 0.03 * jammed.alone && jammed.most_joined <= 8);
  assert(counts_within(jammed, 0.045, 0.045));

  // Between small shells many gaps are pinholes, and are filled.
  Score small = try_tray("jammed and coarse", jammed_tray(25, 0.02));
  assert(small.clumps == 0 && small.fragments == 0 && small.cut == 0);
  assert(small.inside >= 700 && small.alone >= 0.4 * small.inside);
  assert(small.mismeasured <= 0.03 * small.alone && small.most_joined <= 16);
  assert(counts_within(small, 0.085, 0.055));

  // As with any cut shell, what a rim leaves of one counts as none if it's under half of a shell.
  for (int has_band = 0; has_band <= 1; has_band++) {
    assert(fabs(try_rim(busy_tray(50, 0.02), 2, has_band) - 1) <= 0.03);
    assert(fabs(try_rim(busy_tray(50, 0.02), 20, has_band) - 1) <= 0.05);
  }
}
