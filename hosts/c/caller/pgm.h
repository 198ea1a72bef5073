// Reads a tray's mask from a binary PGM.
#ifndef CALLER_PGM_H
#define CALLER_PGM_H

#include "oysters.h"
#include "tray.h"

#include <ctype.h>
#include <stdio.h>
#include <stdlib.h>

static const char bad_header[] = "the mask has a bad header";

// Reads a number in a PGM's header, which has to have a space after it.
static int64_t read_number(FILE *file, const Tray *tray) {
  int c = getc(file);
  for (bool in_comment = false; c != EOF && (in_comment || c == '#' || isspace(c)); c = getc(file)) {
    in_comment = c == '#' || (in_comment && c != '\n' && c != '\r');
  }

  int64_t number = 0;
  for (; isdigit(c) && number <= INT32_MAX; c = getc(file)) number = number * 10 + (c - '0');
  if (!isspace(c) || number < 1 || number > INT32_MAX) die_over(tray, bad_header);
  ungetc(c, file);
  return number;
}

// Free its pixels when you're done.
static oysters_Mask read_mask(const Tray *tray) {
  FILE *file = fopen(tray->path, "rb");
  if (!file) die_over(tray, "can't open the mask");
  if (getc(file) != 'P' || getc(file) != '5') die_over(tray, "the mask isn't a binary PGM");

  int64_t width = read_number(file, tray);
  int64_t height = read_number(file, tray);
  if (read_number(file, tray) > 255) die_over(tray, "the mask has more than 8 bits a pixel");

  // One byte ends the header. After a CR, an LF could be the first pixel or the rest of the line's end.
  int last = getc(file), next = getc(file);
  if (last == '\r' && next == '\n') die_over(tray, bad_header);
  ungetc(next, file);

  size_t size = (size_t)(width * height);
  uint8_t *pixels = malloc(size);
  if (!pixels) die_over(tray, out_of_memory);
  if (fread(pixels, 1, size, file) != size) die_over(tray, "the mask is cut short");
  fclose(file);
  return (oysters_Mask){.pixels = {pixels, size}, .width = width, .height = height};
}

#endif
