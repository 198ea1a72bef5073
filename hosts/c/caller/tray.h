// A tray as the arguments name it, and how the caller gives up.
#ifndef CALLER_TRAY_H
#define CALLER_TRAY_H

#include <stdio.h>
#include <stdlib.h>

typedef struct {
  const char *path;
  const char *scale;  // As it was typed. It's only parsed when the tray's turn comes.
  size_t number;      // Its place in a lot, from 1, or 0 if it's graded alone.
} Tray;

static _Noreturn void die(const char *message) {
  fprintf(stderr, "grade_tray: %s\n", message);
  exit(1);
}

// The message names the tray if it's one of a lot.
static _Noreturn void die_over(const Tray *tray, const char *message) {
  if (!tray->number) die(message);
  fprintf(stderr, "grade_tray: tray %zu (%s): %s\n", tray->number, tray->path, message);
  exit(1);
}

static const char out_of_memory[] = "out of memory";

#endif
