import tasks
import ./helpers { defaults_of, line_of, with_variants }
import ./layout { Variant }
import ./matrix { Matrix }

// Files 1 and 0 are shared, and the first two variants have file 3. With many other variants, no
// file has enough owners for its bits to be kept.
test "some variants have in common the shared files' defaults, and those of a file that each owns" {
  others = List.filled_by(each(0, 200), n => Variant { file: "v{n}", own: [] })
  layout = Layout.new(
    List.filled_by(5, file => Matrix { defaults: defaults_of("f{file}=on") }),
    [1, 0],
    [Variant { file: "a.json", own: [4, 3] }, Variant { file: "b.json", own: [3, 2] }] + others,
  )
  var defaults = Defaults.new(layout)
  expect line_of(defaults.common_to([0, 1])) == "f1=on f0=on f3=on"
  expect line_of(defaults.common_to([1])) == "f1=on f0=on f3=on f2=on"
}

const releases = 400

// Each release is a variant that has the files of all the earlier ones. They're listed by `ranks`,
// and with `has_gap` each skips the file before its own.
test "the defaults that many variants have in common take little time, in any order" (
  ranks: [u8; releases],
  has_gap: Bool,
) {
  set_time_limit(120s)
  order = List.filled_by(releases, n => n + 1).sorted_by(release => ranks[release - 1])
  matrices = List.filled_by(releases + 1, file => Matrix { defaults: defaults_of("last={file}") })
  layout = with_variants(matrices, order.map(release => {
    List.filled_by(release, n => n + 1).filter(file => not has_gap or file != release - 1)
  }))

  found = tasks.isolated(limits: tasks.Limits { cpu: :total(1s) }, () => {
    var defaults = Defaults.new(layout)
    List.filled_by(releases, n => line_of(defaults.common_to(layout.variants_with(n + 1))))
  })

  expect found == List.filled_by(releases, n => "last={n + 1}")
}
