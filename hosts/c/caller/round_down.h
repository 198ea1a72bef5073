// Rounds a size for printing.
#ifndef CALLER_ROUND_DOWN_H
#define CALLER_ROUND_DOWN_H

#include <math.h>

// Rounding up could show a length that's in the next size grade. The product can land on either side of
// a whole number, so this takes the nearest step and then compares that with the figure itself.
static double round_down(double mm, double steps_per_mm) {
  double steps = round(mm * steps_per_mm);
  if (steps / steps_per_mm > mm) steps--;
  return steps / steps_per_mm;
}

#endif
