import tasks
import ./helpers { defaults_of, line_of, with_variants }
import ./matrix { Matrix }

const releases = 400

// Each release is a variant that has the files of all the earlier ones. They're listed by `ranks`,
// and with `has_gap` each skips the file before its own.
test "the defaults that many variants have in common take little time, in any order" (
  ranks: [u8; releases],
  has_gap: Bool,
) {
  set_time_limit(120s)
  order = List.filled_by(releases, n => n + 1).sorted_by(release => ranks[release - 1])
  matrices = List.filled_by(releases + 1, file => Matrix { defaults: defaults_of("last={file}") })
  layout = with_variants(matrices, order.map(release => {
    List.filled_by(release, n => n + 1).filter(file => not has_gap or file != release - 1)
  }))

  found = tasks.isolated(limits: tasks.Limits { cpu: :total(1s) }, () => {
    List.filled_by(releases, n => line_of(common_to(layout, layout.variants_with(n + 1))))
  })

  expect found == List.filled_by(releases, n => "last={n + 1}")
}
