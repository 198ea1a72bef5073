// Draws what was found on a tray, as a binary PPM.
#ifndef CALLER_DRAWING_H
#define CALLER_DRAWING_H

#include "oysters.h"
#include "tray.h"

#include <inttypes.h>
#include <stdio.h>
#include <stdlib.h>
#include <string.h>
#include <sys/stat.h>

// A mask or an option can end up in the picture's place by a slip.
static void check_picture_path(const char *path) {
  if (!strncmp(path, "--", 2)) die("the picture's name can't begin with --");

  // Only an ordinary file is read, since a pipe or a terminal would keep us waiting.
  struct stat status;
  if (stat(path, &status) || !S_ISREG(status.st_mode)) return;

  FILE *file = fopen(path, "rb");
  if (file && getc(file) == 'P' && getc(file) == '5') die("the picture would overwrite a mask");
  if (!file || ferror(file)) die("can't tell whether the picture would overwrite a mask");
  fclose(file);
}

typedef struct { uint8_t red, green, blue; } Color;

static void paint(Color *palette, oysters_RegionList regions, Color color) {
  for (size_t i = 0; i < regions.size; i++) palette[regions.data[i].label] = color;
}

// Oysters are blues and greens, cut shells gray, clumps red and debris black.
static void draw(const char *path, oysters_Mask mask, const uint32_t *labels,
                 const oysters_Report *report) {
  Color *palette = calloc((size_t)report->label_count + 1, sizeof *palette);
  if (!palette) die(out_of_memory);
  palette[0] = (Color){250, 248, 240};
  for (size_t i = 0; i < report->graded.size; i++) {
    uint32_t label = report->graded.data[i].region.label;
    palette[label] = (Color){label * 29 % 80, 100 + label * 47 % 120, 90 + label * 101 % 160};
  }

  paint(palette, report->cut, (Color){170, 170, 170});
  paint(palette, report->clumps, (Color){220, 70, 50});
  paint(palette, report->debris, (Color){0, 0, 0});

  FILE *file = fopen(path, "wb");
  if (!file) die("can't create the picture");
  fprintf(file, "P6\n%" PRId64 " %" PRId64 "\n255\n", mask.width, mask.height);
  for (size_t i = 0; i < mask.pixels.size; i++) fwrite(&palette[labels[i]], 3, 1, file);
  if (ferror(file) || fclose(file)) die("can't write the picture");
  free(palette);
}

#endif
