// Reads the command line.
#ifndef CALLER_ARGUMENTS_H
#define CALLER_ARGUMENTS_H

#include "oysters.h"
#include "tray.h"

#include <stdlib.h>
#include <string.h>

static const char usage[] =
    "usage: grade_tray [--rim PIXELS] MASK.pgm MM_PER_PIXEL [PICTURE.ppm]\n"
    "   or: grade_tray --lot [--rim PIXELS] [--typical-area MM2] [MASK.pgm MM_PER_PIXEL]...";

static const char bad_rim[] = "the rim has to be 0 or more, and leave a pixel inside it";

typedef struct {
  bool is_lot;
  int64_t rim;
  oysters_F64OrNone typical_area;
  Tray *trays;  // There's just one unless it's a lot. Free this when you're done.
  size_t tray_count;
  const char *picture_path;  // NULL if nothing is to be drawn.
} Arguments;

// Returns whether all of the text was read.
static bool parse_number(const char *text, double *number) {
  char *rest;
  *number = strtod(text, &rest);
  return !*rest;
}

// A number that's too large becomes the largest, which the library refuses.
static int64_t parse_rim(const char *text) {
  char *rest;
  int64_t rim = strtoll(text, &rest, 10);
  if (*rest || rest == text) die("the rim isn't a whole number");
  if (rim < 0) die(bad_rim);
  return rim;
}

// Returns false if there's no such option.
static bool read_option(Arguments *arguments, const char *name, const char *value) {
  if (!strcmp(name, "--rim")) {
    arguments->rim = parse_rim(value);
  } else if (arguments->is_lot && !strcmp(name, "--typical-area")) {
    arguments->typical_area.is_some = true;
    if (!parse_number(value, &arguments->typical_area.value)) die("the typical area isn't a number");
  } else {
    return false;
  }

  return true;
}

static Arguments read_arguments(int argc, char **argv) {
  bool is_lot = argc > 1 && !strcmp(argv[1], "--lot");
  Arguments arguments = {.is_lot = is_lot};
  char **next = argv + 1 + is_lot, **end = argv + argc;
  if (is_lot && (end - next) % 2) die(usage);

  // A lot takes any number of options, and a lone tray at most one.
  while (end - next >= 2 && read_option(&arguments, next[0], next[1])) {
    next += 2;
    if (!is_lot) break;
  }

  if (!is_lot && (end - next < 2 || end - next > 3)) die(usage);
  arguments.tray_count = (size_t)(end - next) / 2;
  arguments.trays = calloc(arguments.tray_count + 1, sizeof(Tray));  // A lot may have none.
  if (!arguments.trays) die(out_of_memory);
  for (size_t at = 0; at < arguments.tray_count; at++, next += 2) {
    arguments.trays[at] = (Tray){.path = next[0], .scale = next[1], .number = is_lot ? at + 1 : 0};
  }

  if (next < end) arguments.picture_path = *next;
  return arguments;
}

#endif
