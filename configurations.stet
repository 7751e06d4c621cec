// What it means to count configurations. Only claims use this module, and it's never compiled.

// Whether each option has one of its values.
internal spec fn fits(configuration: [Size], sizes: [Size]) -> Bool {
  configuration.size == sizes.size
    and every option in 0..sizes.size { configuration[option] < sizes[option] }
}

// Every way to give each option one of its values. `each_is_listed_once` shows that it's just that.
internal spec fn all_configurations(sizes: [Size]) -> [List<Size>] {
  claim every configuration in result { fits(configuration, sizes) }

  last = sizes.last() else return [[]]
  extended(all_configurations(sizes[..sizes.size - 1]), last)
}

// Each of `starts`, followed by each value below `size`.
internal spec fn extended(starts: [List<Size>], size: Size) -> [List<Size>] {
  decreases size
  claim every values in result {
    values.size > 0 and values[values.size - 1] < size and starts.has(values[..values.size - 1])
  }

  if size == 0 { return [] }
  extended(starts, size - 1) + starts.map(start => start + [size - 1])
}

pub proof fn each_is_listed_once(configuration: [Size], sizes: [Size]) {
  decreases sizes.size
  claim all_configurations(sizes).count(each => each == configuration)
    == Int(fits(configuration, sizes))

  if sizes.size > 0 and configuration.size > 0 {
    start = configuration[..configuration.size - 1]
    each_is_listed_once(start, sizes[..sizes.size - 1])
    count_of_extended(
      all_configurations(sizes[..sizes.size - 1]),
      sizes[sizes.size - 1],
      start,
      configuration[configuration.size - 1],
    )
  }
}

proof fn count_of_extended(starts: [List<Size>], size: Size, start: [Size], value: Size) {
  decreases size
  claim extended(starts, size).count(each => each == start + [value])
    == if value < size { starts.count(each => each == start) } else { 0 }

  if size > 0 { count_of_extended(starts, size - 1, start, value) }
}
