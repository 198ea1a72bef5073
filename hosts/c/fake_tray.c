#include "fake_tray.h"

#include <math.h>
#include <stdlib.h>

enum { RIM_POINTS = 180, TRIES_PER_SHELL = 100000 };

typedef struct { double x, y; } Point;
typedef struct { Point center, rim[RIM_POINTS]; double reach; } Shell;

static void *allocate(size_t count, size_t size) {
  void *block = calloc(count, size);
  if (!block) abort();
  return block;
}

static double random_between(uint64_t *state, double low, double high) {
  *state = *state * 6364136223846793005u + 1442695040888963407u;
  return low + (high - low) * (double)(*state >> 11) * 0x1p-53;
}

// A teardrop that's a little bent, with a frilly rim.
static Shell random_shell(uint64_t *state, TrayRecipe recipe) {
  Shell shell;
  shell.center.x = random_between(state, 0, recipe.width);
  shell.center.y = random_between(state, 0, recipe.height);
  double half_length = recipe.mean_length * random_between(state, 0.3, 0.7);
  double half_width = half_length / random_between(state, 1.1, 2.3);
  double taper = random_between(state, 0.05, 0.35);
  double bend = random_between(state, -0.25, 0.25);
  double frill = random_between(state, 0.005, 0.03);
  double phase = random_between(state, 0, 2 * M_PI);
  double turn = random_between(state, 0, 2 * M_PI);

  for (int i = 0; i < RIM_POINTS; i++) {
    double t = 2 * M_PI * i / RIM_POINTS;
    double ripple = 1 + frill * (sin(7 * t + phase) + sin(12 * t + 3 * phase));
    double along = ripple * half_length * cos(t);
    double across = ripple * half_width * (sin(t) * (1 + taper * cos(t)) + bend * cos(t) * cos(t));
    shell.rim[i] = (Point){shell.center.x + along * cos(turn) - across * sin(turn),
                           shell.center.y + along * sin(turn) + across * cos(turn)};
  }

  shell.reach = 1.5 * half_length;
  return shell;
}

static double length_of(const Shell *shell) {
  double length = 0;
  for (const Point *a = shell->rim; a < shell->rim + RIM_POINTS; a++) {
    for (const Point *b = shell->rim; b < a; b++) length = fmax(length, hypot(a->x - b->x, a->y - b->y));
  }

  return length;
}

static int compare_doubles(const void *a, const void *b) {
  double first = *(const double *)a, second = *(const double *)b;
  return (first > second) - (first < second);
}

// Lists the pixels whose middles are inside the rim, and returns how many there are.
static int list_pixels(const Shell *shell, TrayRecipe recipe, size_t *pixels) {
  int count = 0;
  int bottom = fmin(shell->center.y + shell->reach, recipe.height);
  for (int y = fmax(shell->center.y - shell->reach, 0); y < bottom; y++) {
    double crossings[RIM_POINTS];
    int found = 0;
    for (int i = 0; i < RIM_POINTS; i++) {
      Point a = shell->rim[i], b = shell->rim[(i + 1) % RIM_POINTS];
      if ((a.y < y) != (b.y < y)) crossings[found++] = a.x + (b.x - a.x) * (y - a.y) / (b.y - a.y);
    }

    qsort(crossings, found, sizeof *crossings, compare_doubles);
    for (int i = 0; i < found; i += 2) {
      for (int x = fmax(ceil(crossings[i]), 0); x < crossings[i + 1] && x < recipe.width; x++) {
        pixels[count++] = (size_t)y * recipe.width + x;
      }
    }
  }

  return count;
}

// The pixels that lie on earlier shells, as a part of the smallest shell that's involved.
static double overlap_of(const FakeTray *tray, const size_t *pixels, int area) {
  int overlap = 0, smallest = area;
  for (int i = 0; i < area; i++) {
    int owner = tray->owners[pixels[i]];
    if (!owner) continue;
    overlap++;
    if (tray->areas[owner] < smallest) smallest = tray->areas[owner];
  }

  return overlap ? (double)overlap / smallest : 0;
}

// Four shells in five have to land against an earlier one.
static bool may_land(const FakeTray *tray, const size_t *pixels, int area, double max_overlap) {
  double overlap = overlap_of(tray, pixels, area);
  bool may_lie_alone = tray->shell_count % 5 == 0 && area > 0;
  return (overlap > 0 || may_lie_alone) && overlap <= max_overlap;
}

static Shell moved(Shell shell, double dx, double dy) {
  shell.center = (Point){shell.center.x + dx, shell.center.y + dy};
  for (Point *p = shell.rim; p < shell.rim + RIM_POINTS; p++) *p = (Point){p->x + dx, p->y + dy};
  return shell;
}

// Slides a shell into the deepest hollow of the pile, and presses it in as far as it may overlap.
// The pile covers each column's rows above `pile_ends`, and `pixels` is scratch space.
static Shell jammed_in(Shell shell, const FakeTray *tray, TrayRecipe recipe, const int *pile_ends,
                       size_t *pixels) {
  shell = moved(shell, -shell.center.x, -shell.center.y);
  Point rest = {0, INFINITY};
  for (int x = 0; x < recipe.width; x++) {
    double y = 0;
    for (const Point *p = shell.rim; p < shell.rim + RIM_POINTS && y < rest.y; p++) {
      int column = x + p->x + 0.5;
      if (column >= 0 && column < recipe.width) y = fmax(y, pile_ends[column] - p->y);
    }

    if (y < rest.y) rest = (Point){x, y};
  }

  shell = moved(shell, rest.x, rest.y);
  while (shell.center.y > 0) {
    Shell pressed = moved(shell, 0, -0.5);
    if (overlap_of(tray, pixels, list_pixels(&pressed, recipe, pixels)) > recipe.max_overlap) break;
    shell = pressed;
  }

  return shell;
}

FakeTray make_fake_tray(TrayRecipe recipe) {
  size_t size = (size_t)recipe.width * recipe.height;
  FakeTray tray = {.pixels = allocate(size, 1),
                   .owners = allocate(size, sizeof(int)),
                   .areas = allocate(recipe.shell_count + 1, sizeof(int)),
                   .lengths = allocate(recipe.shell_count + 1, sizeof(double))};
  size_t *pixels = allocate(size, sizeof *pixels);
  int *pile_ends = allocate(recipe.width, sizeof *pile_ends);
  uint64_t state = recipe.seed;

  for (int tries = 0; tray.shell_count < recipe.shell_count && tries < TRIES_PER_SHELL; tries++) {
    Shell shell = random_shell(&state, recipe);
    if (recipe.is_jammed) shell = jammed_in(shell, &tray, recipe, pile_ends, pixels);
    int area = list_pixels(&shell, recipe, pixels);
    if (!recipe.is_jammed && !may_land(&tray, pixels, area, recipe.max_overlap)) continue;

    int number = ++tray.shell_count;
    tray.areas[number] = area;
    tray.lengths[number] = length_of(&shell);
    for (int i = 0; i < area; i++) {
      tray.pixels[pixels[i]] = 255;
      tray.owners[pixels[i]] = number;
      int *end = &pile_ends[pixels[i] % recipe.width];
      *end = fmax(*end, pixels[i] / recipe.width + 1);
    }

    tries = 0;
  }

  free(pile_ends);
  free(pixels);
  return tray;
}

void free_fake_tray(FakeTray tray) {
  free(tray.pixels);
  free(tray.owners);
  free(tray.areas);
  free(tray.lengths);
}
