// Numbers regions from 1, in the order that a scan of the rows meets them.

// Whether each label from 1 to `count` has a pixel, and none is met before the one below it.
pub spec fn is_in_row_order(labels: [u32], count: Int) -> Bool {
  (every label in 1..=count {
    any other in labels { other == label }
  })
    and every at, label in labels {
      label <= 1 or any earlier in labels[..at] { earlier == label - 1 }
    }
}

// Whether two labeled pixels share a label just when they do in the other image.
pub spec fn divides_like(labels: [u32], other: [u32]) -> Bool {
  labels.size == other.size and every a in 0..labels.size {
    every b in 0..labels.size {
      if labels[a] != 0 and labels[b] != 0 { (labels[a] == labels[b]) == (other[a] == other[b]) }
    }
  }
}

// `groups` has each label's group. This gives the pixels of each group one new label, and returns
// the group that became label 1, the one that became label 2, and so on.
pub fn renumber(edit labels: [u32], groups: [Size]) -> List<Size> {
  claim every at, label in labels {
    (label != 0) == ((old labels)[at] != 0) and label <= result.size
  }

  claim is_in_row_order(labels, result.size)

  // Each new label stands for the group that its pixels were in, and no two for the same one.
  claim every at, label in labels { label == 0 or result[label - 1] == groups[(old labels)[at]] }
  claim result.all_distinct(group => group)

  var group_labels = List.filled(groups.size, u32(0)), met = List<Size>()
  for at in 0..labels.size {
    invariant every label in group_labels { label <= met.size }
    invariant every group, label in group_labels { label == 0 or met[label - 1] == group }
    invariant every i, group in met { group < groups.size and group_labels[group] == i + 1 }
    invariant every i in 0..at {
      labels[i] == 0
        or ((old labels)[i] < groups.size
          and labels[i] <= met.size
          and met[labels[i] - 1] == groups[(old labels)[i]])
    }

    if labels[at] == 0 { continue }
    group = groups[labels[at]]
    if group_labels[group] == 0 {
      met.push(group)
      group_labels[group] = u32(met.size)
    }

    labels[at] = group_labels[group]
  }

  met
}
