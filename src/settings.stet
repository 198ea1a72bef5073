// The limits that shells are divided and graded by, and what makes them sound.

// The farm's limits. Start from `default_settings`, and change the ones that you need to.
pub data Settings {
  // A dividing line stays only if its neck is at most this part of the thinner side's width.
  // It's above 0 and below 1.
  max_neck_ratio: F64 = 0.8,
  // A region is a clump if its two deepest notches add up to more than this part of its width.
  max_notch_ratio: F64 = 0.16,
  // Anything shorter is debris.
  min_length_mm: F64 = 4.0,
  // Anything longer is a clump.
  max_length_mm: F64 = 80.0,
  // The lengths at which size grades 1, 2 and so on begin, in rising order. Grade 0 is below them.
  grade_starts_mm: [F64] = default_grade_starts_mm,
  // An oyster is oval, and not round, once its length is this many times its width.
  oval_elongation: F64 = 1.3,
  // It's long once its length is this many times its width.
  long_elongation: F64 = 2.0,
}

const default_grade_starts_mm = [10.0, 15.0, 20.0, 30.0, 45.0]

// The setting that's out of range, out of order, or not a finite number.
pub type BadSetting = neck_ratio | notch_ratio | length_range | grade_starts | elongations

// What the comments on Settings ask of each one.
pub spec fn Settings.is_sound(self, setting: BadSetting) -> Bool {
  match setting {
    :neck_ratio => @max_neck_ratio > 0.0 and @max_neck_ratio < 1.0
    :notch_ratio => @max_notch_ratio.is_finite() and @max_notch_ratio > 0.0
    :length_range => {
      @max_length_mm.is_finite() and @min_length_mm >= 0.0 and @max_length_mm >= @min_length_mm
    }
    :grade_starts => every at, start in @grade_starts_mm {
      start.is_finite()
        and start > 0.0
        and every earlier in @grade_starts_mm[..at] { earlier < start }
    }
    :elongations => {
      @long_elongation.is_finite()
        and @oval_elongation >= 1.0
        and @long_elongation >= @oval_elongation
    }
  }
}

pub spec fn Settings.are_sound(self) -> Bool {
  every setting in BadSetting.all { @is_sound(setting) }
}

pub fn Settings.fault(self) -> BadSetting? {
  claim (result is none) == @are_sound()
  claim if result is some(setting) { not @is_sound(setting) }

  if not 0.0 < @max_neck_ratio < 1.0 { return :neck_ratio }
  if not rises_from(0.0, [@max_notch_ratio]) { return :notch_ratio }
  if not 0.0 <= @min_length_mm <= @max_length_mm < F64.infinity() { return :length_range }
  if not rises_from(0.0, @grade_starts_mm) { return :grade_starts }
  if not 1.0 <= @oval_elongation <= @long_elongation < F64.infinity() { return :elongations }
  none
}

fn rises_from(floor: F64, limits: [F64]) -> Bool {
  limits.all(limit => floor < limit < F64.infinity())
    and every at in 1..limits.size { limits[at - 1] < limits[at] }
}

// A copy of all that's in the settings, which can outlive the caller's list of grades.
pub fn Settings.numbers(self) -> List<F64> {
  limits: List<F64> = [
    @max_neck_ratio,
    @max_notch_ratio,
    @min_length_mm,
    @max_length_mm,
    @oval_elongation,
    @long_elongation,
  ]
  limits + @grade_starts_mm
}

pub proof fn equal_numbers_mean_equal_settings(a: Settings, b: Settings) {
  claim (a.numbers() == b.numbers()) == (a == b)
}

pub spec fn Settings.rules_out(self, length_mm: F64) -> Bool {
  length_mm < @min_length_mm or length_mm > @max_length_mm
}
