// A job matrix, and the entries that change it.

// One value of an axis, and the file that listed it.
pub data AxisValue { value: Text, file: Text }

// Something that jobs vary in, such as the operating system.
pub data Axis { name: Text, values: List<AxisValue> }

// Where an entry was written. The first entry of a file's list has the index 0.
pub data Place { file: Text, index: Size }

// An exclusion or an include: a value for each key that it names.
pub data Entry { place: Place, values: Map<Text, Text> }

// A value for the jobs that lack its key, and the file that gives it.
pub data Default { key: Text, value: Text, file: Text }

pub data Matrix {
  axes: List<Axis> = [],
  exclusions: List<Entry> = [],
  includes: List<Entry> = [],
  defaults: List<Default> = [],
}
