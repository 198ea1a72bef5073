// Writes a made-up silhouette to standard output, as a PGM whose pixels are 0.25 mm.
#include "fake_tray.h"

#include <stdio.h>

int main(void) {
  TrayRecipe recipe = {.width = 1200, .height = 800, .shell_count = 120,
                       .mean_length = 90, .max_overlap = 0.05, .seed = 1};
  FakeTray tray = make_fake_tray(recipe);
  printf("P5\n%d %d\n255\n", recipe.width, recipe.height);
  fwrite(tray.pixels, recipe.width, recipe.height, stdout);
  free_fake_tray(tray);
  return fflush(stdout) || ferror(stdout);
}
