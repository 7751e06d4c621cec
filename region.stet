// Sets of configurations that are described one option at a time.
import ./configurations { fits }

// The values that an option may have. `among` has a flag for each value.
internal type Allowed = anything | only(Size) | among(List<Bool>)

internal fn Allowed.has(self, value: Size) -> Bool {
  match self {
    :anything => true
    :only(one) => value == one
    :among(flags) => flags.get(value) == true
  }
}

// How many of an option's `size` values are allowed.
internal fn Allowed.count(self, size: Size) -> Size {
  match self {
    :anything => size
    :only(_) => 1
    :among(flags) => flags.count(flag => flag)
  }
}

internal fn Allowed.first(self) -> Size {
  claim @has(result) and every size: Size {
    if @fits(size) { result < size }
  }

  match self {
    :anything => 0
    :only(one) => one
    :among(flags) => flags.find(true) else panic("some value is always allowed")
  }
}

// The configurations in which every option has an allowed value. They needn't be valid.
internal data Region { allowed: List<Allowed> }

internal spec fn Region.has(self, configuration: [Size]) -> Bool {
  configuration.size == @allowed.size
    and every option in 0..@allowed.size { @allowed[option].has(configuration[option]) }
}

// Whether it allows some of each option's values, and none that the option doesn't have.
internal spec fn Region.fits(self, sizes: [Size]) -> Bool {
  @allowed.size == sizes.size
    and every option in 0..sizes.size { @allowed[option].fits(sizes[option]) }
}

internal spec fn Allowed.fits(self, size: Size) -> Bool {
  match self {
    :anything => size > 0
    :only(one) => one < size
    :among(flags) => flags.size == size and flags.has(true)
  }
}

internal spec fn Region.is_within(self, other: Region, sizes: [Size]) -> Bool {
  every values: List<Size> {
    if fits(values, sizes) and @has(values) { other.has(values) }
  }
}

// Whether it allows anything for all but these options.
internal spec fn Region.only_restricts(self, options: [Size]) -> Bool {
  every option, allowed in @allowed { allowed is :anything or options.has(option) }
}

// The same region, but for what one option allows.
internal spec fn Region.with_allowed(self, option: Size, allowed: Allowed) -> Region {
  Region { allowed: @allowed.with_item_at(option, allowed) }
}

internal fn Region.everything(option_count: Size) -> Region {
  Region { allowed: List.filled(option_count, Allowed.anything) }
}

// An option with one of its values.
internal data Setting { option: Size, value: Size }

internal spec fn Setting.fits(self, sizes: [Size]) -> Bool {
  @option < sizes.size and @value < sizes[@option]
}

// The configurations that have all of these settings.
internal fn Region.of_settings(settings: [Setting], option_count: Size) -> Region {
  claim result.allowed.size == option_count
  claim every values: List<Size> {
    if values.size == option_count { result.has(values) == has_all(values, settings) }
  }

  claim every setting in settings {
    setting.option < option_count and result.allowed[setting.option] == :only(setting.value)
  }

  claim every option, allowed in result.allowed {
    allowed is :anything or any setting in settings { setting.option == option }
  }

  var region = Region.everything(option_count)
  for setting in settings {
    if region.allowed[setting.option] is not :anything { panic("an option is only set once") }
    region.allowed[setting.option] = :only(setting.value)
  }

  region
}

internal spec fn has_all(configuration: [Size], settings: [Setting]) -> Bool {
  every setting in settings {
    setting.option < configuration.size and configuration[setting.option] == setting.value
  }
}

// The values for which `keep` is true, out of an option's `size`, or none if there aren't any.
internal fn Allowed.select(size: Size, keep: fn(Size) -> Bool) -> Allowed? {
  Allowed.of_flags(List.filled_by(size, value => keep(value)))
}

// Of an option's `size` values, those that this allows and the other doesn't, if there are any.
internal fn Allowed.without(self, other: Allowed, size: Size) -> Allowed? {
  // This is the usual case, and needs no list of flags.
  if self is :only(one) and other.has(one) { return none }
  Allowed.select(size, value => @has(value) and not other.has(value))
}

// The same for those that both allow.
internal fn Allowed.shared_with(self, other: Allowed, size: Size) -> Allowed? {
  Allowed.select(size, value => @has(value) and other.has(value))
}

internal fn Allowed.of_flags(take flags: List<Bool>) -> Allowed? {
  claim if result is some(allowed) { allowed.fits((old flags).size) }
  claim every value, flag in old flags { flag == (result is some(allowed) and allowed.has(value)) }

  first = try flags.find(true)
  count = flags.count(flag => flag)
  if count == flags.size { :anything } else if count == 1 { :only(first) } else { :among(flags) }
}

// How many options the region restricts.
internal fn Region.term_count(self) -> Size { @allowed.count(allowed => allowed is not :anything) }
