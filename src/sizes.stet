// The classes of input size by which converters are grouped.

pub table SizeClass | label: Str {
  tiny              | "inputs under 100 kB"
  small             | "inputs of 100 kB to 1 MB"
  medium            | "inputs of 1 MB to 10 MB"
  large             | "inputs of 10 MB to 100 MB"
  huge              | "inputs of 100 MB or more"
  unknown           | "inputs of unknown size"
}

pub fn size_class(input_bytes: Size?) -> SizeClass {
  match input_bytes else return :unknown {
    0..100_000 => :tiny
    100_000..1_000_000 => :small
    1_000_000..10_000_000 => :medium
    10_000_000..100_000_000 => :large
    else => :huge
  }
}
