// Prints one tray's report.
#ifndef CALLER_REPORT_H
#define CALLER_REPORT_H

#include "oysters.h"
#include "round_down.h"

#include <inttypes.h>
#include <stdio.h>

static void print_region(const char *kind, oysters_Region region) {
  printf("%-6s %6" PRIu32 " %6.0f %6.0f %8" PRId64, kind, region.label, region.center_x,
         region.center_y, region.area);
}

static void print_ungraded(const char *kind, oysters_RegionList regions) {
  for (size_t i = 0; i < regions.size; i++) {
    print_region(kind, regions.data[i]);
    putchar('\n');
  }
}

static double down_to_tenth(double mm) { return round_down(mm, 10); }

static void print_report(const oysters_Report *report) {
  static const char *const shapes[] = {
      [oysters_Shape_round] = "round", [oysters_Shape_oval] = "oval", [oysters_Shape_long] = "long"};

  puts("kind    label      x      y   pixels length_mm width_mm size shape");
  for (size_t i = 0; i < report->graded.size; i++) {
    oysters_Grade grade = report->graded.data[i].grade;
    print_region("oyster", report->graded.data[i].region);
    printf(" %9.1f %8.1f %4" PRId64 " %s\n", down_to_tenth(grade.length_mm),
           down_to_tenth(grade.width_mm), grade.size, shapes[grade.shape]);
  }

  print_ungraded("cut", report->cut);
  print_ungraded("clump", report->clumps);
  print_ungraded("debris", report->debris);
  printf("graded: %zu, cut: %zu, clumps: %zu, debris: %zu\n", report->graded.size, report->cut.size,
         report->clumps.size, report->debris.size);
}

#endif
