// Makes up trays of young oysters, and keeps the truth about each shell.
#ifndef FAKE_TRAY_H
#define FAKE_TRAY_H

#include <stdbool.h>
#include <stdint.h>

typedef struct {
  int width, height, shell_count;
  double mean_length;  // In pixels.
  double max_overlap;  // The part of a shell that may lie on others, or under one of them.
  bool is_jammed;      // Whether the shells have all slid toward the top of the picture.
  uint64_t seed;
} TrayRecipe;

typedef struct {
  int shell_count;  // Fewer than the recipe's, if the tray filled up.
  uint8_t *pixels;  // 255 for shell, and 0 for bare tray.
  int *owners;      // Each pixel's top shell, counted from 1.
  int *areas;       // Each shell's pixels, including those that are covered.
  double *lengths;  // Each shell's true length in pixels.
} FakeTray;

FakeTray make_fake_tray(TrayRecipe recipe);
void free_fake_tray(FakeTray tray);

#endif
