// How the axes of a variant's files are joined.

part of rules

// Each variant's axes have all that its files list, and nothing else.
pub spec fn are_merged(axes: [List<Axis>], layout: Layout) -> Bool {
  axes.size == layout.variants.size and every variant in 0..axes.size {
    listed = axes_in(layout, variant)
    has_no_repeats(axes[variant])
      and has_just_the_names(axes[variant], listed)
      and has_just_the_values(axes[variant], listed)
      and credits_the_first(axes[variant], listed)
  }
}

// No axis is there twice, and no axis has a value twice.
pub spec fn has_no_repeats(axes: [Axis]) -> Bool {
  has_distinct_names(axes) and every axis in axes { has_distinct_values(axis) }
}

pub spec fn has_distinct_names(axes: [Axis]) -> Bool { axes.all_distinct(axis => axis.name) }

pub spec fn has_distinct_values(axis: Axis) -> Bool {
  every i in 0..axis.values.size {
    every j in 0..i { axis.values[i].value != axis.values[j].value }
  }
}

pub spec fn has_just_the_names(merged: [Axis], listed: [Axis]) -> Bool {
  every name: Text {
    merged.any(axis => axis.name == name) == listed.any(axis => axis.name == name)
  }
}

// Each listed value is in `merged`, which makes none up and credits none to the wrong file.
pub spec fn has_just_the_values(merged: [Axis], listed: [Axis]) -> Bool {
  (every axis in listed {
    every each in axis.values {
      any joined in merged { lists(joined, axis.name, each.value) }
    }
  })
    and every joined in merged {
      every kept in joined.values {
        any axis in listed { axis.name == joined.name and axis.values.has(kept) }
      }
    }
}

pub spec fn credits_the_first(merged: [Axis], listed: [Axis]) -> Bool {
  every joined in merged {
    every kept in joined.values { is_from_first(kept, joined.name, listed) }
  }
}

// `kept` is from the first of the axes with this name to list its value.
pub spec fn is_from_first(kept: AxisValue, name: Str, listed: [Axis]) -> Bool {
  any i in 0..listed.size {
    listed[i].name == name
      and listed[i].values.has(kept)
      and every earlier in 0..i { not lists(listed[earlier], name, kept.value) }
  }
}

// The axis has this name, and this among its values.
pub spec fn lists(axis: Axis, name: Str, value: Str) -> Bool {
  axis.name == name and any each in axis.values { each.value == value }
}
